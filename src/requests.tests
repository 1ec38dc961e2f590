import random
import server/scenarios
import ./commands { Files, check_refused }
import ./helpers { error_in, output_of, warnings_in }
import ./main { with_tool }
import ./model/checks { check_world }
import ./model/warnings { late_warning }
import ./model/worlds

const editor = """
  fn open() \{ print("open") }
  fn save() \{ print("save") }
  fn close() \{ print("close") }
  fn main() \{
    open()
    save()
    close()
  }
  """

fn plugin(name: Str) -> Text {
  """
    plugin {name}
    before enter on "main" \{ print("{name} in") }
    after leave on "main" \{ print("{name} out") }
    """
}

// Each hook is given as in "before one open", and prints its own name.
fn plugin_with(name: Str, hooks: [Str]) -> Text {
  var source = "plugin {name}"
  for hook in hooks {
    [kind, own_name, pattern] = hook.words().list() else panic("{hook} isn't three words")
    ending = if kind == "around" { "\nreturn proceed()" } else { "" }
    source.add("\n{kind} {own_name} on \"{pattern}\" \{ print(\"{name}.{own_name}\"){ending} }")
  }

  source
}

fn git() -> Text { plugin_with("git", ["before pull open", "after stage save"]) }

fn run_with(orders: Str) -> Text {
  output_of([orders, "fn main() \{}", plugin("p"), plugin("q")])
}

fn error_with(orders: Str) -> Text {
  error_in([orders, "fn main() \{}", plugin("p"), plugin("q"), plugin("r")])
}

// Each two of these plugins share one function.
fn warnings_for_triangle(orders: Str) -> Text {
  a = plugin_with("a", ["before one open", "before two close"])
  b = plugin_with("b", ["before one open", "before two save"])
  c = plugin_with("c", ["before one save", "before two close"])
  files: List<Str> = [orders, editor, c, b, a]
  expect output_of(files) == "a.one; b.one; open; b.two; c.one; save; c.two; a.two; close"
  warnings_in(files).join("\n")
}

// Requests that are kept

test run_with {
  ""                            => "p in; q in; q out; p out"
  "order p before q"            => "p in; q in; p out; q out"
  "order p after q"             => "q in; p in; q out; p out"
  "order q outside p"           => "q in; p in; p out; q out"
  "order p inside q"            => "q in; p in; p out; q out"
  "order q.enter before p"      => "q in; p in; q out; p out"
  "order q.leave after p.leave" => "p in; q in; p out; q out"
}

test "an after hook that asks to be outside a guard runs even when the guard declines" {
  core = `fn main() { print("main") }`
  guard = "plugin guard\naround no on \"main\" \{}"
  expect output_of([core, guard, plugin("p")]) == ""
  expect output_of([core, guard, plugin("p"), "order p.leave outside guard"]) == "p out"
}

test "a request that follows from the others changes nothing" {
  hooks = ["a", "b", "c", "d"].map(name => "before {name} on \"main\" \{ print(\"{name}\") }")
  orders = "order p.c outside p.a\norder p.d outside p.a\norder p.b outside p.d"
  implied = each("", "order p.b outside p.a")
  expect output_of(["fn main() \{}", "plugin p\n{hooks.join("\n")}", orders, implied])
    == "b; c; d; a"
}

test "a chain of requests says nothing of a function that its middle plugin doesn't hook" {
  a = plugin_with("a", ["before one open", "before two close"])
  b = plugin_with("b", ["before one open", "before two save"])
  c = plugin_with("c", ["before one save", "before two close"])
  chain = "order a before b\norder b before c"
  expect output_of([chain, editor, c, b, a]).ends_with("c.two; a.two; close")
  expect warnings_in([chain, editor, c, b, a]) == []
  expect output_of([chain, "order a before c", editor, c, b, a]).ends_with("a.two; c.two; close")
}

// Requests that are refused

test "a cycle is shown with the request behind each step" {
  expect error_with("order p before q\norder r after q\norder r outside p") == """
    a:1: error: the requests for main form a cycle: p.enter -> q.enter -> r.enter -> p.enter
      p.enter has to be outside q.enter, to start before it: `order p before q` at a:1
      q.enter has to be outside r.enter, to start before it: `order r after q` at a:2
      r.enter has to be outside p.enter: `order r outside p` at a:3
    """
}

test "an after hook can't both run first and be outside" {
  expect error_with("order p before q\norder p outside q") == """
    a:2: error: the requests for main form a cycle: p.leave -> q.leave -> p.leave
      p.leave has to be outside q.leave: `order p outside q` at a:2
      q.leave has to be outside p.leave, to run after it: `order p before q` at a:1
    """
}

test "asking for an after hook ahead of a before hook makes a cycle through the function" {
  expect error_with("order q.enter after p.leave") == """
    a:1: error: the requests for main form a cycle: p.leave -> q.enter -> main -> p.leave
      p.leave has to start before q.enter: `order q.enter after p.leave` at a:1
      q.enter starts before main itself, as `before` hooks do
      main itself starts before p.leave, which is an `after` hook
    """
}

test "a cycle exits with 1 and prints no program, but hooks are still flagged" with scenarios {
  files: Files = [
    ("f.wv", "fn f() \{}\norder p.h inside p.h"),
    ("p.wv", "plugin p\nbefore h on \"f\" \{}\nafter lost on \"g\" \{}"),
  ]
  messages = """
    p.wv:3: warning: the hook p.lost matches nothing: the core has no function "g"
    f.wv:2: error: the requests for f form a cycle: p.h -> p.h
      p.h has to be outside p.h: `order p.h inside p.h` at f.wv:2
    """
  with_tool(() => check_refused(files, messages))
}

test "a cycle can take its steps from several files" with scenarios {
  core = `fn save() {}`
  stager = `
    plugin git
    after stage on "save" {}
    before stray on "commit" {}
    order git before lint
    `
  lint = `
    plugin lint
    after report on "save" {}
    order lint inside git
    `
  files: Files = [("editor.wv", core), ("git.wv", stager), ("lint.wv", lint)]
  messages = """
    git.wv:3: warning: the hook git.stray matches nothing: the core has no function "commit"
    lint.wv:3: error: the requests for save form a cycle: git.stage -> lint.report -> git.stage
      git.stage has to be outside lint.report: `order lint inside git` at lint.wv:3
      lint.report has to be outside git.stage, to run after it: `order git before lint` at git.wv:4
    """
  with_tool(() => check_refused(files, messages))
}

test "hooks with many requests among them nest as the model does, or show a real cycle" {
  set_time_limit(120s)
  var rng = random.new(3), woven = 0
  for _ in 0..300 {
    if check_world(worlds.make_dense_requests(edit rng)) { woven += 1 }
  }

  // No pair has two requests, so each of the others has a cycle of three steps or more.
  expect 150 < woven < 270
}

// Rings

test "a ring of requests is shown, even if its hooks are never all compared" {
  orders = "order p before q\norder q before r\norder s after r\norder s before p"
  q = "plugin q\nbefore enter on \"main\" \{ print(\"q in\") }"
  s = "plugin s\nafter leave on \"main\" \{ print(\"s out\") }"
  files: List<Str> = [orders, "fn main() \{}", plugin("p"), q, plugin("r"), s]
  expect output_of(files) == "p in; q in; r in; r out; s out; p out"
  expect warnings_in(files).join("\n") == """
    a:4: warning: despite `order s before p`, p.enter starts before the after hook s.leave on main
    a:1: warning: these requests form a cycle, though no hooks do: p -> q -> r -> s -> p
      `order p before q` at a:1
      `order q before r` at a:2
      `order s after r` at a:3
      `order s before p` at a:4
    """
}

test "a ring of requests is shown, even if each is about another function" {
  core = "fn pq() \{}\nfn qr() \{}\nfn rp() \{}"
  plugins = ["p", "q", "r"].map(name => "plugin {name}\naround h on \"*{name}*\" \{}")
  orders = "order p outside q\norder q outside r\norder p inside r"
  expect warnings_in([orders, core, plugins[0], plugins[1], plugins[2]]).join("\n") == """
    a:1: warning: these requests form a cycle, though no hooks do: p -> q -> r -> p
      `order p outside q` at a:1
      `order q outside r` at a:2
      `order p inside r` at a:3
    c:2: warning: r.h doesn't proceed, so the hook p.h never runs on rp
    d:2: warning: p.h doesn't proceed, so the hook q.h never runs on pq
    e:2: warning: q.h doesn't proceed, so the hook r.h never runs on qr
    """
}

test "a ring can pass from a hook to its plugin, and from a plugin to its hook" {
  expect warnings_for_triangle("order a before b.one\norder b before c\norder c before a") == """
    a:1: warning: these requests form a cycle, though no hooks do: a -> b.one -> c -> a
      `order a before b.one` at a:1
      `order b before c` at a:2
      `order c before a` at a:3
    """

  orders = "order b inside a\norder b.two outside c\norder c outside a.two"
  expect warnings_for_triangle(orders) == """
    a:1: warning: these requests form a cycle, though no hooks do: a.two -> b.two -> c -> a.two
      `order b inside a` at a:1
      `order b.two outside c` at a:2
      `order c outside a.two` at a:3
    """
}

test "a ring can't pass from one hook to another of the same plugin" {
  expect warnings_for_triangle("order a before b.one\norder b.two before c\norder c before a") == ""
}

test "a hook that goes ahead of its own plugin makes no ring" {
  b = plugin_with("b", ["before two save", "before one save"])
  files: List<Str> = ["order b.one before b", editor, b]
  expect output_of(files) == "open; b.one; b.two; save; close"
  expect warnings_in(files) == []
}

test "a hook that goes ahead of its own plugin can be in a ring with the plugin's other hooks" {
  b = plugin_with("b", ["before one open", "before two save"])
  (orders, route) = each(
    ("order b.one before b\norder b.two before b", "b.one -> b.two -> b.one"),
    ("order b.one after b\norder b.two after b", "b.two -> b.one -> b.two"),
    ("order b.two before b.one\norder b.one before b", "b.two -> b.one -> b.two"),
    ("order b.one before b\norder b before b.one", "b.one -> b -> b.one"),
  )

  warnings = warnings_in([orders, editor, b])
  expect warnings[warnings.size - 1].lines()[0]
    == "a:1: warning: these requests form a cycle, though no hooks do: {route}"
}

test "requests that can't be lined up are shown as a cycle, whichever hooks they're about" {
  set_time_limit(120s)
  var rng = random.new(4), woven_rings = 0
  for _ in 0..1000 {
    world = worlds.make_rings_across_functions(edit rng)
    if check_world(world) and not world.can_line_up() { woven_rings += 1 }
  }

  expect woven_rings >= 30
}

test "a ring is shown just when the hooks can't be lined up, however the requests name them" {
  set_time_limit(120s)
  var rng = random.new(5), rings = 0, line_ups = 0
  for _ in 0..2000 {
    world = worlds.make_rings_with_mixed_sides(edit rng)
    if not check_world(world) { continue }
    if world.can_line_up() { line_ups += 1 } else { rings += 1 }
  }

  expect rings >= 500 and line_ups >= 500
}

// Late starts

test "a plugin with only after hooks on one function is still ordered on the others" {
  lint = plugin_with("lint", ["before load open", "before check save"])
  files: List<Str> = ["order git before lint", editor, lint, git()]
  expect output_of(files) == "git.pull; lint.load; open; lint.check; save; git.stage; close"
  expect warnings_in(files) == [
    "a:1: warning: despite `order git before lint`, "
      + "lint.check starts before the after hook git.stage on save",
  ]
}

test "a late start is flagged even where the request orders two after hooks" {
  lint = plugin_with("lint", ["before check save", "after report save"])
  files: List<Str> = ["\norder git before lint", editor, git(), lint]
  expect output_of(files) == "git.pull; open; lint.check; save; git.stage; lint.report; close"
  expect warnings_in(files) == [
    "a:2: warning: despite `order git before lint`, "
      + "lint.check starts before the after hook git.stage on save",
  ]
}

test "a late start on several functions gets one warning, and no other" {
  lint = plugin_with("lint", ["around time *e", "before check save"])
  stager = plugin_with("git", ["after stage *e"])
  order = each("order lint after git.stage", "order git before lint.time")
  files: List<Str> = [order, editor, lint, stager]
  expect output_of(files)
    == "open; lint.time; lint.check; save; git.stage; lint.time; close; git.stage"
  expect warnings_in(files) == [
    "a:1: warning: despite `{order}`, "
      + "lint.time starts before the after hook git.stage on save (and 1 more)",
  ]
}

test "a late start is an error if the request names both hooks" {
  lint = plugin_with("lint", ["before check save"])
  expect error_in(["order git.stage before lint.check", editor, git(), lint]).lines()[0]
    == "a:1: error: the requests for save form a cycle: git.stage -> lint.check -> save -> git.stage"
}

test "a plugin starts late if the hooks other than the one it's ordered against are after hooks" {
  p = plugin_with("p", ["before enter save", "after leave save"])
  order = each("order p before p.enter", "order p.leave before p")
  expect warnings_in([order, editor, p])
    == ["a:1: warning: despite `{order}`, p.enter starts before the after hook p.leave on save"]
}

test "a request whose first side starts late is woven with a warning, unless it names both hooks" {
  set_time_limit(120s)
  var rng = random.new(6), refused = 0, warned = 0, warned_of_more = 0
  for _ in 0..1000 {
    world = worlds.make_late_starts(edit rng)
    if not check_world(world) {
      refused += 1
    } else if late_warning(world, world.orders[0]) is some(warning) {
      if warning.ends_with("more)") { warned_of_more += 1 } else { warned += 1 }
    }
  }

  expect refused >= 30 and warned >= 30 and warned_of_more >= 30
}

// Requests that have no effect

test "a request that orders nothing is flagged" {
  orders = "order p before gone\norder p.typo after q\norder p before far\norder p before q"
  far = "plugin far\nbefore h on \"f\" \{}"
  expect warnings_in([orders, "fn main() \{}\nfn f() \{}", plugin("p"), plugin("q"), far]) == [
    "a:1: warning: `order p before gone` has no effect: gone isn't loaded",
    "a:2: warning: `order p.typo after q` has no effect: p.typo isn't loaded",
    "a:3: warning: `order p before far` has no effect: they share no function",
  ]
}

test "asking for an after hook to follow an around hook orders nothing, and is flagged" {
  timer = "plugin timer\naround time on \"main\" \{\nproceed()\nprint(\"stop\") }"
  log = "plugin log\nafter note on \"main\" \{ print(\"note\") }"
  files: List<Str> = ["fn main() \{}\norder log after timer", timer, log]
  expect output_of(files) == "note; stop"
  expect warnings_in(files) == [
    "a:2: warning: `order log after timer` has no effect: "
      + "after hooks start last however they nest, so use `outside` or `inside`",
  ]
}
