// The weave as a whole. Each rule's own tests are beside the module that keeps it.
import random
import server/scenarios
import ./commands { Files, check_run }
import ./helpers { woven_text }
import ./main { with_tool }
import ./model/checks { check_world }
import ./model/model { World }
import ./model/worlds

test "each sort of warning has its place in the order" with scenarios {
  editor = `
    fn open(path) { print("open", path) }
    fn open__old(path) { print("old", path) }
    fn opener() {}
    fn save(path) { print("save", path) }
    fn main() {
      open("x")
      save("x")
    }
    `
  a = `
    plugin a
    before look on "open*", "typo" (path) { if path == "" { open("untitled") } }
    after late on "save" { print("late") }
    order a before b
    order b before a
    order a before gone
    `
  b = `
    plugin b
    around wall on "save" { print("wall") }
    before lost on "save" { print("lost") }
    `
  files: Files = [("editor.wv", editor), ("a.wv", a), ("b.wv", b)]
  warnings = """
    a.wv:2: warning: the pattern "typo" of the hook a.look fits no function
    a.wv:2: warning: the hook a.look names 1 parameter, too many to match opener
    a.wv:2: warning: the hook a.look is on both open and open__old, which looks like a woven layer of it
    a.wv:2: warning: the hook a.look can set itself off: a.look -> open -> a.look
    a.wv:6: warning: `order a before gone` has no effect: gone isn't loaded
    a.wv:4: warning: despite `order a before b`, b.wall starts before the after hook a.late on save
    a.wv:5: warning: `order b before a` has no effect: after hooks start last however they nest, so use `outside` or `inside`
    a.wv:4: warning: these requests form a cycle, though no hooks do: a -> b -> a
      `order a before b` at a.wv:4
      `order b before a` at a.wv:5
    b.wv:3: warning: b.wall doesn't proceed, so the hook b.lost never runs on save
    """
  printed = "open x; wall; late"
  with_tool(() => check_run(files, printed, warnings))
}

test "a woven program does what the model does" (seed: u64) {
  set_time_limit(120s)
  var rng = random.new(seed)
  _ = check_world(worlds.make_world(edit rng))
}

test "many of the model's worlds can be woven, and many have a cycle" {
  set_time_limit(120s)
  var rng = random.new(1), woven = 0
  for _ in 0..400 {
    if check_world(worlds.make_world(edit rng)) { woven += 1 }
  }

  expect 200 < woven < 360
}

// Otherwise the tests above could pass without trying what they're for.
test "in many of the worlds, a plugin's name or a layer's has to give way" {
  var rng = random.new(2), signs = Map<Text, Int>()
  for _ in 0..100 {
    texts = World { ..worlds.make_world(edit rng), orders: [] }.sources()
    woven = woven_text(texts.map(text => text[..]))
    for sign in [
      "var p.a_3 =",
      "fn f.x_3(",
      "fn f.x__original_3(",
      "fn f.x__p__h0_2(",
      "var p.h0__busy_2 = false",
      "fn f.x__p__h0__body_2(",
    ] {
      signs.get_or_insert(sign, 0) += Int(woven.contains(sign))
    }
  }

  expect signs.all((_, count) => count >= 2)
}
