import random
import server/scenarios
import ../commands { check_run, run_on }
import ../helpers { warnings_in }
import ../main { with_tool }
import ../model/checks { check_world }
import ../model/warnings { layer_warning }
import ../model/worlds

// Weaves two plugins into an editor, and returns the result, for a third to be added to.
fn woven_editor() -> Text {
  editor = `
    fn buffer.save(path) {
      print("wrote", path)
    }
    fn main() {
      buffer.save("a")
    }
    `
  tidy = "plugin tidy\nbefore spaces on \"buffer.save\" \{\n  print(\"tidy\")\n}"
  loud = "plugin loud\nbefore say on \"buffer.save\" \{\n  print(\"loud\")\n}"
  run_on([("editor.wv", editor), ("tidy.wv", tidy), ("loud.wv", loud)]).stdout
}

test "a hook that's on a woven function and its layers is flagged, and woven as it is"
    with scenarios {
  audit = `
    plugin audit
    before trace on "buffer.*" {
      print("audit:", hooked)
    }
    `
  printed = "audit: buffer.save; tidy; audit: buffer.save__loud__say; loud; audit: buffer.save__original; wrote a"
  warning = "audit.wv:2: warning: the hook audit.trace is on both buffer.save and buffer.save__loud__say, which looks like a woven layer of it (and 1 more)"
  with_tool(() => check_run([("woven.wv", woven_editor()), ("audit.wv", audit)], printed, warning))
}

test "a hook that's on just one layer of a woven function isn't flagged" with scenarios {
  audit = `
    plugin audit
    before trace on "buffer.*" except "*__*" {
      print("audit:", hooked)
    }
    before disk on "*__original" {
      print("disk:", hooked)
    }
    `
  printed = "audit: buffer.save; tidy; loud; disk: buffer.save__original; wrote a"
  with_tool(() => check_run([("woven.wv", woven_editor()), ("audit.wv", audit)], printed))
}

test "the warning about layers comes after a hook's others about matching, and before the next's" {
  woven = "fn f__a__b(x) \{}\nfn f__a(x) \{}\nfn f__c() \{}\nfn f(x) \{}"
  plugin = `
    plugin p
    before wide on "f*", "typo" (x) { f(x) }
    before inner on "f__*" {}
    `
  expect warnings_in([woven, plugin]) == [
    `b:2: warning: the pattern "typo" of the hook p.wide fits no function`,
    "b:2: warning: the hook p.wide names 1 parameter, too many to match f__c",
    "b:2: warning: the hook p.wide is on both f and f__a__b, which looks like a woven layer of it (and 1 more)",
    "b:3: warning: the hook p.inner is on both f__a and f__a__b, which looks like a woven layer of it",
    "b:2: warning: the hook p.wide can set itself off: p.wide -> f -> p.wide",
  ]
}

test "a hook is flagged just when it's on a function and on what looks like a layer of that" {
  set_time_limit(120s)
  var rng = random.new(10), quiet = 0, warned = 0, warned_of_more = 0
  for _ in 0..300 {
    world = worlds.make_lookalike_layers(edit rng)
    expect check_world(world)
    for hook in world.hooks {
      match layer_warning(world, hook) {
        none => quiet += 1
        some(warning) => if warning.ends_with("more)") { warned_of_more += 1 } else { warned += 1 }
      }
    }
  }

  expect quiet >= 100 and warned >= 100 and warned_of_more >= 100
}
