import random
import ./cycles { check_cycle }
import ./helpers { error_in, output_of, warnings_in, woven_text }
import ./model { World }
import ./playing
import ./worlds

// The hooks that the woven program's comment lists for a function.
fn listed_hooks(woven: Str, target: Str) -> List<Text> {
  (_, some(rest)) = woven.cut_text("# {target}, from the outside in:") else return []
  var labels = List<Text>()
  for line in rest.lines()[1..] {
    words = line.words().list()
    if words[2] == "the" { break }
    labels.push(words[3])
  }

  labels
}

// Each line has a credit, and any text in quotes is on the line that it's credited to.
fn check_credits(woven: Str, sources: [Str]) {
  for line in woven.lines() {
    if line.is_empty() { continue }
    (code, some(credit)) = line.cut_last('#') else panic("no credit: {line}")
    [owner, file, number] =
      credit.replace(":", " ").words().map(word => "{word}") else panic("{line}")
    at = Int(file[0]) - 'a'
    expect owner == ["core", "p", "q", "r"][at]
    source_line = sources[at].lines()[(number.to_int() else panic("{line}")) - 1]
    if code.split('"').get(1) is some(quoted) {
      is_hooked = quoted.starts_with("f.") and source_line.contains("hooked")
      expect is_hooked or source_line.contains("\"{quoted}\"")
    }
  }
}

// Returns whether the world could be woven.
fn check_world(world: World) -> Bool {
  texts = world.sources()
  var sources = List<Str>()
  for text in texts { sources.push(text) }
  targets = world.targets()
  if targets.first_where(target => world.nestings(target).is_empty()) is some(target) {
    check_cycle(error_in(sources), world, target, sources)
    return false
  }

  woven = woven_text(sources)
  for target in targets {
    expect listed_hooks(woven, target.name) == world.nesting(target).map(hook => hook.label)
  }

  log = playing.printed_by(world)
  expect output_of(sources) == log.join("; ")

  // What's printed does the same when it's read back as a core with no plugins.
  expect output_of([woven]) == log.join("; ")
  check_credits(woven, sources)
  warnings = warnings_in(sources).join("\n")
  for hook in world.hooks {
    is_flagged = warnings.contains("the hook {hook.label} matches nothing")
    expect is_flagged == not targets.any(target => hook.is_on(target))
  }

  true
}

test "a woven program does what the model does" (seed: u64) {
  set_time_limit(120s)
  var rng = random.new(seed)
  _ = check_world(worlds.make_world(edit rng))
}

test "many of the model's worlds can be woven, and many have a cycle" {
  set_time_limit(120s)
  var rng = random.new(1), woven = 0
  for _ in 0..400 {
    if check_world(worlds.make_world(edit rng)) { woven += 1 }
  }

  expect 200 < woven < 360
}
