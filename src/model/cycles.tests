// Reads a cycle out of an error as its user would, and checks each step against the model.
import ../helpers { Place, line_at }
import ./model { Function, Hook, Order, World }

// A request, and where the error says that it's written.
data Citation { order: Order, place: Text }

pub fn check_cycle(error: Str, world: World, target: Function, sources: [Str]) {
  heading = error.lines()[0]
  steps = error.lines()[1..].map(line => "{line}")
  place = citation_in(steps[0], world, sources).place
  route = heading.strip_prefix("{place}: error: the requests for {target.name} form a cycle: ")
    else panic("this isn't a cycle in {target.name}, placed at its first step: {error}")
  stops = route.split_text(" -> ").map(stop => "{stop}")
  expect stops.size == steps.size + 1 and stops[0] == stops[steps.size]
  expect Set.of(stops).size == steps.size

  if stops.has(target.name) {
    expect steps == steps_through_function(stops, steps[0], world, target, sources)
    return
  }

  var cited = List<Order>()
  for at, step in steps {
    outer = hook_called(stops[at], world, target)
    inner = hook_called(stops[at + 1], world, target)
    citation = citation_in(step, world, sources)
    expect step == "  {reason_for(citation.order, outer, inner)}: {citation.text()}"
    cited.push(citation.order)
  }

  // The requests that are shown would contradict each other without the rest.
  expect World { ..world, orders: cited }.nestings(target).is_empty()
}

// The warning about requests that contradict each other as they're written.
pub fn check_ring(warning: Str, world: World, sources: [Str]) {
  steps = warning.lines()[1..].map(line => "{line}")
  citations = steps.map(step => citation_in(step, world, sources))
  expect steps == citations.map(citation => "  {citation.text()}")

  heading = "{citations[0].place}: warning: these requests form a cycle, though no hooks do: "
  route = warning.lines()[0].strip_prefix(heading)
    else panic("this isn't a ring, placed at its first request: {warning}")
  stops = route.split_text(" -> ").map(stop => "{stop}")
  cited = citations.map(citation => citation.order)
  expect stops.size == cited.size + 1 and stops[0] == stops[cited.size]
  expect not World { ..world, orders: cited }.can_line_up() and Set.of(stops).size == cited.size

  hooks = Map.of(world.hooks_to_line_up(), hook => (hook.label, hook))
  for at, order in cited {
    expect order.puts_ahead(hooks[stops[at]], hooks[stops[at + 1]])
    expect order.is_about_time() == cited[0].is_about_time()

    // A stop is only a single hook if a request on one side of it names that hook.
    previous = cited[(at + cited.size - 1) % cited.size]
    expect [order.left, order.right, previous.left, previous.right].has(stops[at])
  }
}

// Checks that the request rules out the other nesting of the two, and says why it does.
fn reason_for(order: Order, outer: Hook, inner: Hook) -> Text {
  expect (order.is_about(outer, inner) and not order.is_kept([inner, outer], outer, inner))
    or (order.is_about(inner, outer) and not order.is_kept([inner, outer], inner, outer))

  reason = "{outer.label} has to be outside {inner.label}"
  if order.word is :outside | :inside { return reason }
  expect (outer.kind is :after) == (inner.kind is :after)
  reason + if outer.kind is :after { ", to run after it" } else { ", to start before it" }
}

// One request can make this cycle alone, by naming an after hook to go ahead of another kind.
fn steps_through_function(
  stops: [Text],
  step: Str,
  world: World,
  target: Function,
  sources: [Str],
) -> List<Text> {
  first = hook_called(stops[0], world, target)
  second = hook_called(stops[1], world, target)
  citation = citation_in(step, world, sources)
  order = citation.order
  expect stops[2] == target.name and first.kind is :after and second.kind is not :after
  expect order == Order { left: first.label, word: :before, right: second.label }
    or order == Order { left: second.label, word: :after, right: first.label }
  expect World { ..world, orders: [order] }.nestings(target).is_empty()

  [
    "  {first.label} has to start before {second.label}: {citation.text()}",
    "  {second.label} starts before {target.name} itself, as `{second.kind.name}` hooks do",
    "  {target.name} itself starts before {first.label}, which is an `after` hook",
  ]
}

fn hook_called(label: Str, world: World, target: Function) -> Hook {
  world.hooks.first_where(hook => hook.label == label and hook.is_on(target))
    else panic("{label} isn't a hook on {target.name}")
}

// Looks up the line that the step points to, and not the request that it quotes.
fn citation_in(step: Str, world: World, sources: [Str]) -> Citation {
  place = step.cut_last(' ').1 else panic("{step} has no place")
  line = line_at(Place(place), sources)
  order = world.orders.first_where(order => order.source() == line)
    else panic("there's no request at {place}")
  Citation { order, place }
}

fn Citation.text(self) -> Text { "`{@order.source()}` at {@place}" }
