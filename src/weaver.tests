import random
import server/scenarios
import ./commands { Files, check_run }
import ./helpers { woven_text }
import ./main { with_tool }
import ./model/checks { check_world }
import ./model/model { Way, World }
import ./model/playing
import ./model/tracing
import ./model/warnings { late_warning, layer_warning }
import ./model/worlds

test "each sort of warning has its place in the order" with scenarios {
  editor = `
    fn open(path) { print("open", path) }
    fn open__old(path) { print("old", path) }
    fn opener() {}
    fn save(path) { print("save", path) }
    fn main() {
      open("x")
      save("x")
    }
    `
  a = `
    plugin a
    before look on "open*", "typo" (path) { if path == "" { open("untitled") } }
    after late on "save" { print("late") }
    order a before b
    order b before a
    order a before gone
    `
  b = `
    plugin b
    around wall on "save" { print("wall") }
    before lost on "save" { print("lost") }
    `
  files: Files = [("editor.wv", editor), ("a.wv", a), ("b.wv", b)]
  warnings = """
    a.wv:2: warning: the pattern "typo" of the hook a.look fits no function
    a.wv:2: warning: the hook a.look names 1 parameter, too many to match opener
    a.wv:2: warning: the hook a.look is on both open and open__old, which looks like a woven layer of it
    a.wv:2: warning: the hook a.look can set itself off: a.look -> open -> a.look
    a.wv:6: warning: `order a before gone` has no effect: gone isn't loaded
    a.wv:4: warning: despite `order a before b`, b.wall starts before the after hook a.late on save
    a.wv:5: warning: `order b before a` has no effect: after hooks start last however they nest, so use `outside` or `inside`
    a.wv:4: warning: these requests form a cycle, though no hooks do: a -> b -> a
      `order a before b` at a.wv:4
      `order b before a` at a.wv:5
    b.wv:3: warning: b.wall doesn't proceed, so the hook b.lost never runs on save
    """
  printed = "open x; wall; late"
  with_tool(() => check_run(files, printed, warnings))
}

test "a woven program does what the model does" (seed: u64) {
  set_time_limit(120s)
  var rng = random.new(seed)
  _ = check_world(worlds.make_world(edit rng))
}

test "many of the model's worlds can be woven, and many have a cycle" {
  set_time_limit(120s)
  var rng = random.new(1), woven = 0
  for _ in 0..400 {
    if check_world(worlds.make_world(edit rng)) { woven += 1 }
  }

  expect 200 < woven < 360
}

test "hooks with many requests among them nest as the model does, or show a real cycle" {
  set_time_limit(120s)
  var rng = random.new(3), woven = 0
  for _ in 0..300 {
    if check_world(worlds.make_dense_requests(edit rng)) { woven += 1 }
  }

  // No pair has two requests, so each of the others has a cycle of three steps or more.
  expect 150 < woven < 270
}

test "requests that can't be lined up are shown as a cycle, whichever hooks they're about" {
  set_time_limit(120s)
  var rng = random.new(4), woven_rings = 0
  for _ in 0..1000 {
    world = worlds.make_rings_across_functions(edit rng)
    if check_world(world) and not world.can_line_up() { woven_rings += 1 }
  }

  expect woven_rings >= 30
}

test "a ring is shown just when the hooks can't be lined up, however the requests name them" {
  set_time_limit(120s)
  var rng = random.new(5), rings = 0, line_ups = 0
  for _ in 0..2000 {
    world = worlds.make_rings_with_mixed_sides(edit rng)
    if not check_world(world) { continue }
    if world.can_line_up() { line_ups += 1 } else { rings += 1 }
  }

  expect rings >= 500 and line_ups >= 500
}

test "a request whose first side starts late is woven with a warning, unless it names both hooks" {
  set_time_limit(120s)
  var rng = random.new(6), refused = 0, warned = 0, warned_of_more = 0
  for _ in 0..1000 {
    world = worlds.make_late_starts(edit rng)
    if not check_world(world) {
      refused += 1
    } else if late_warning(world, world.orders[0]) is some(warning) {
      if warning.ends_with("more)") { warned_of_more += 1 } else { warned += 1 }
    }
  }

  expect refused >= 30 and warned >= 30 and warned_of_more >= 30
}

test "nonreentrant hooks of each kind are often passed through, just as the model's are" {
  set_time_limit(120s)
  var rng = random.new(7), passes = Map<Text, Int>()
  for _ in 0..300 {
    world = worlds.make_calls_while_busy(edit rng)
    expect check_world(world)
    passed_through = playing.play_out(world).passed_through
    for hook in world.hooks {
      if passed_through.has(hook.label) { passes.increment(hook.kind.name) }
    }
  }

  expect passes.size == 3 and passes.all((_, count) => count >= 50)
}

test "a hook is said to set itself off just when the model finds a route, however long" {
  set_time_limit(120s)
  var rng = random.new(8), without = 0, short = 0, long = 0
  for _ in 0..500 {
    world = worlds.make_long_routes(edit rng)
    expect check_world(world)
    for hook in world.hooks {
      match tracing.fewest_steps(world, hook) {
        none => without += 1
        some(steps) => if steps < 5 { short += 1 } else { long += 1 }
      }
    }
  }

  expect without >= 300 and short >= 300 and long >= 50
}

test "a replacing hook shuts off what the model says, and never what a call could get to" {
  set_time_limit(120s)
  var rng = random.new(9), shut_off = 0, latched = 0, passed = 0
  for _ in 0..300 {
    world = worlds.make_replacing_hooks(edit rng)
    expect check_world(world)
    passed_through = playing.play_out(world).passed_through
    passed += world.hooks.count(hook => hook.is_replacing() and passed_through.has(hook.label))
    for target in world.targets() {
      shut_off += world.shut_off(target).size
      latched += Int(world.replacer(target) is some(hook) and hook.is_nonreentrant)
    }
  }

  expect shut_off >= 300 and latched >= 100 and passed >= 100
}

test "only code that's kept is a way back, however many other ways back it takes to keep it" {
  set_time_limit(120s)
  var rng = random.new(11), dead_ways = 0, cascades = 0
  for _ in 0..300 {
    world = worlds.make_dependent_ways_back(edit rng)
    expect check_world(world)
    rounds = world.rounds()
    cascades += Int(rounds.size > 3)
    ways = rounds[rounds.size - 1]
    all_code =
      Map.of(ways.keys(), name => (name, Way { ..ways[name], passed: ways[name].nesting.size }))
    dead_ways += ways.count((name, way) => {
      way.replacer() is some(hook)
        and hook.is_nonreentrant
        and tracing.can_call(world, hook, name, all_code)
    })
  }

  expect dead_ways >= 100 and cascades >= 30
}

test "a hook is flagged just when it's on a function and on what looks like a layer of that" {
  set_time_limit(120s)
  var rng = random.new(10), quiet = 0, warned = 0, warned_of_more = 0
  for _ in 0..300 {
    world = worlds.make_lookalike_layers(edit rng)
    expect check_world(world)
    for hook in world.hooks {
      match layer_warning(world, hook) {
        none => quiet += 1
        some(warning) => if warning.ends_with("more)") { warned_of_more += 1 } else { warned += 1 }
      }
    }
  }

  expect quiet >= 100 and warned >= 100 and warned_of_more >= 100
}

// Otherwise the tests above could pass without trying what they're for.
test "in many of the worlds, a plugin's name or a layer's has to give way" {
  var rng = random.new(2), signs = Map<Text, Int>()
  for _ in 0..100 {
    texts = World { ..worlds.make_world(edit rng), orders: [] }.sources()
    woven = woven_text(texts.map(text => text[..]))
    for sign in [
      "var p.a_3 =",
      "fn f.x_3(",
      "fn f.x__original_3(",
      "fn f.x__p__h0_2(",
      "var p.h0__busy_2 = false",
      "fn f.x__p__h0__body_2(",
    ] {
      signs.get_or_insert(sign, 0) += Int(woven.contains(sign))
    }
  }

  expect signs.all((_, count) => count >= 2)
}
