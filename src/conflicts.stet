// Words the error for requests that no nesting of a function's hooks could keep.
import ./ordering { Conflict }
import ./problem { Problem }
import ./requests { Requests }
import ./sorting { Link }

// `ids` are those of the function's hooks, among which the conflict has positions.
pub fn explain(requests: Requests, conflict: Conflict, function: Str, ids: [Size]) -> Problem {
  hooks = requests.hooks
  heading = "the requests for {function} form a cycle"
  match conflict {
    :cycle(outward) => {
      cycle = outward.reversed()
      names = cycle.map(link => hooks[ids[link.outer]].label())
      steps = cycle.map(link => explain_link(requests, link, ids))
      requests.origins[cycle[0].cause].cycle(heading, names, steps)
    }
    :backward(request, a, b) => {
      origin = requests.origins[request]
      first = hooks[ids[a]].label()
      second = hooks[ids[b]].label()
      origin.cycle(
        heading,
        [first, second, function],
        [
          "{first} has to start before {second}: {origin.cite()}",
          "{second} starts before {function} itself, as `{hooks[ids[b]].hook.kind.name}` hooks do",
          "{function} itself starts before {first}, which is an `after` hook",
        ],
      )
    }
  }
}

fn explain_link(requests: Requests, link: Link, ids: [Size]) -> Text {
  outer = requests.hooks[ids[link.outer]]
  inner = requests.hooks[ids[link.inner]]
  purpose = match requests.list[link.cause].wish {
    :encloses => ""
    :starts_first if outer.hook.kind is :after => ", to run after it"
    :starts_first => ", to start before it"
  }

  origin = requests.origins[link.cause]
  "{outer.label()} has to be outside {inner.label()}{purpose}: {origin.cite()}"
}
