// Warns of requests that go round in a ring, though each function's hooks keep them all.
import ../problem { Problem }
import ../requests { Requests }
import ../rings { Step }

// Call this once every function has been nested, since a ring that catches hooks is an error.
pub fn flag(requests: Requests, edit warnings: List<Problem>) {
  claim (old warnings).is_prefix_of(warnings)
  claim warnings.size
    == (old warnings).size + Int(any ring: List<Step> { rings.is_ring(ring, requests.list) })

  ring = rings.find(requests.list) else return
  warnings.push(
    requests.origins[ring[0].request].cycle(
      "these requests form a cycle, though no hooks do",
      ring.map(step => name_of(requests, step)),
      ring.map(step => requests.origins[step.request].cite()),
    )
  )
}

// A plugin's unnamed hook goes by the plugin's name.
fn name_of(requests: Requests, step: Step) -> Text {
  if step.seat.hook is some(id) {
    requests.hooks[id].label()
  } else {
    requests.origins[step.request].first_side()
  }
}
