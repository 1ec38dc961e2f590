// Works out which of a world's hooks can set themselves off, and follows each route that's shown.
import ../helpers { Place }
import ./code { Step }
import ./credits { check_heading }
import ./model { Hook, Ways, World }

// A hook and a function can be shown by one label, and so can a plugin's function and the core's.
type Stop = hook(label: Text) | function(owner: Text, name: Text)

fn Stop.label(self) -> Text {
  match self {
    :hook(label) => label
    :function(owner, name) => if owner == "core" { name } else { "{owner}.{name}" }
  }
}

fn called_by(owner: Text, steps: [Step], world: World) -> List<Stop> {
  words = code.words_in(steps)
  in_sight = world.functions.filter(function => {
    function.owner == owner
      or (function.owner == "core"
        and not world.functions.any(own => own.owner == owner and own.name == function.name))
  })

  in_sight
    .filter(function => words.has("{function.name}("))
    .map(function => Stop.function(function.owner, function.name))
}

type Steps = Map<Stop, List<Stop>>

// Routes keep out of nonreentrant hooks, and go through code that's shut off.
fn steps_in(world: World) -> Steps {
  var steps = Steps()
  for hook in world.hooks {
    steps[:hook(hook.label)] = called_by(hook.plugin, hook.steps, world)
  }

  for function in world.functions {
    hooks = world.hooks.filter(hook => {
      function.owner == "core" and hook.is_on(function) and not hook.is_nonreentrant
    })

    steps[:function(function.owner, function.name)] =
      called_by(function.owner, function.steps, world) + hooks.map(hook => Stop.hook(hook.label))
  }

  steps
}

fn one_step_on(stops: [Stop], steps: Steps) -> List<Stop> {
  Set.of(stops.flat_map(stop => copy steps[stop])).keys()
}

pub fn fewest_steps(world: World, hook: Hook) -> Int? {
  steps = steps_in(world)
  var stops: List<Stop> = [:hook(hook.label)]
  for count in 1..=steps.size {
    stops = one_step_on(stops, steps)
    if stops.has(:hook(hook.label)) { return count }
  }

  none
}

// Whether the hook's body can lead to a call of the core's function, through the code that's kept.
pub fn can_call(world: World, hook: Hook, target: Text, ways: Ways) -> Bool {
  var steps = steps_in(world)
  for function in world.targets() {
    way = ways[function.name]
    calls = if way.replacer() is none { called_by("core", function.steps, world) } else { [] }
    steps[:function("core", function.name)] =
      way.kept_hooks().map(kept => Stop.hook(kept.label)) + calls
  }

  var stops: List<Stop> = [:hook(hook.label)]
  for _ in 0..steps.size {
    stops = one_step_on(stops, steps)
    if stops.has(:function("core", target)) { return true }
  }

  false
}

// Checks the warnings about routes, and takes them out of the list.
pub fn check_routes(edit warnings: List<Text>, world: World, sources: [Str]) {
  shown = warnings.filter(warning => warning.contains("can set itself off"))
  warnings.retain(warning => not warning.contains("can set itself off"))
  caught = world.hooks.filter(hook => fewest_steps(world, hook) is not none)
  expect shown.size == caught.size
  steps = steps_in(world)
  for at, hook in caught {
    (place, some(route)) = shown[at].cut_text(
      ": warning: the hook {hook.label} can set itself off: "
    ) else panic("{shown[at]} isn't about {hook.label}")
    check_heading(Place(place), hook, world, sources)

    labels = route.split_text(" -> ").map(label => "{label}")
    expect labels[0] == hook.label and labels.size - 1 == fewest_steps(world, hook)
    var stops: List<Stop> = [:hook(hook.label)]
    for label in labels[1..] {
      stops = one_step_on(stops, steps).filter(stop => stop.label() == label)
    }

    expect stops.has(:hook(hook.label))
  }
}
