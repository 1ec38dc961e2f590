// Start here. This folder is a slow, plain model of the weaver, and `check_world` compares the two.
// It has no tests of its own. Those that use it are with the rules that they try.
//
// A *world* is an editor with plugins, as data. These files say what should come of one. They may
// look like copies of the weaver, but have to stay apart from it, or one slip could change both.
//   model     the world itself, how its hooks nest, and what they shut off
//   code      the bodies of its hooks and functions
//   playing   what it prints when it runs
//   warnings  its warnings about matching and about weak requests
//
// These read what the weaver printed, and check that against the model.
//   tracing   routes, which it also works out
//   marks     what's marked as shut off, and the warnings about it
//   credits   each line's credit
//   cycles    cycles and rings
//
// worlds.tests makes random worlds, of a sort for each rule, from the parts in maker.tests.
import ../helpers { error_in, output_of, warnings_in, woven_text }
import ./credits { check_credits }
import ./cycles { check_cycle, check_ring }
import ./marks { check_losses, check_marks }
import ./model { World }
import ./playing
import ./tracing { check_routes }
import ./warnings { warnings_for }

// Returns whether the world could be woven.
pub fn check_world(world: World) -> Bool {
  texts = world.sources()
  var sources = List<Str>()
  for text in texts { sources.push(text) }
  targets = world.targets()
  if targets.first_where(target => world.nestings(target).is_empty()) is some(target) {
    check_cycle(error_in(sources), world, target, sources)
    return false
  }

  woven = woven_text(sources)
  for target in targets {
    expect listed_hooks(woven, target.name) == world.nesting(target).map(hook => hook.label)
    check_marks(woven, world, target)
  }

  log = playing.play_out(world).log
  expect output_of(sources) == log.join("; ")

  // What's printed does the same when it's read back as a core with no plugins.
  expect output_of([woven]) == log.join("; ")
  check_credits(woven, world, sources)
  var warnings = warnings_in(sources)
  check_losses(edit warnings, world, sources)
  if not world.can_line_up() {
    expect warnings.last() is some(last) and last.contains("form a cycle")
    check_ring(warnings.remove(warnings.size - 1), world, sources)
  }

  check_routes(edit warnings, world, sources)
  expect warnings.map(warning => "{warning.cut(' ').1 else ""}") == warnings_for(world)
  true
}

// The hooks that the woven program's comment lists for a function.
fn listed_hooks(woven: Str, target: Str) -> List<Text> {
  (_, some(rest)) = woven.cut_text("# {target}, from the outside in:") else return []
  var labels = List<Text>()
  for line in rest.lines()[1..] {
    words = line.words().list()
    if words[2] == "the" { break }
    labels.push(words[if words[2] == "nonreentrant" { 4 } else { 3 }])
  }

  labels
}
