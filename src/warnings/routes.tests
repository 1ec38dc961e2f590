import random
import server/scenarios
import ../commands { Files, check_run }
import ../helpers { warnings_in }
import ../main { with_tool }
import ../model/checks { check_world }
import ../model/tracing
import ../model/worlds

const core = `
  fn log.write(line) { print(line) }
  fn save(path) { log.write(path) }
  fn idle() {}
  `

// What's said after "can set itself off", for each hook that can.
fn routes_in(files: [Str]) -> List<Text> {
  warnings_in(files)
    .filter_map(warning => warning.cut_text("can set itself off: ").1.map(route => "{route}"))
}

fn route_of(hook: Str) -> Text { routes_in([core, "plugin p\n{hook}"]).join("; ") }

test "a hook that can set itself off is flagged at its line, once" {
  plugin = `
    plugin trace
    fn emit(line) { log.write(line) }
    before all on "*" { emit(hooked) }
    `
  expect warnings_in([core, plugin]) == [
    "b:3: warning: the hook trace.all can set itself off: trace.all -> trace.emit -> log.write -> trace.all",
  ]
}

test "a route through two plugins is shown, and the program still runs" with scenarios {
  editor = `
    fn net.send(what) { print("sent", what) }
    fn sync.now(path) { net.send(path) }
    fn buffer.save(path) { print("saved", path) }
    fn main() { buffer.save("a") }
    `
  cloud = `
    plugin cloud
    fn upload(path) { sync.now(path) }
    after push on "buffer.save" (path) {
      if path != "journal" { upload(path) }
    }
    `
  journal = `
    plugin journal
    before note on "net.*" { buffer.save("journal") }
    `
  warnings = `
    cloud.wv:3: warning: the hook cloud.push can set itself off: cloud.push -> cloud.upload -> sync.now -> net.send -> journal.note -> buffer.save -> cloud.push
    journal.wv:2: warning: the hook journal.note can set itself off: journal.note -> buffer.save -> cloud.push -> cloud.upload -> sync.now -> net.send -> journal.note
    `
  files: Files = [("core.wv", editor), ("cloud.wv", cloud), ("journal.wv", journal)]
  with_tool(() => check_run(files, "saved a; saved journal; sent a", warnings))
}

test "a call is a step wherever it stands, and whatever the conditions" {
  body = each(
    "var x = save(1)",
    "var x = 1\nx = save(1)",
    "return save(1)",
    "return 1\nsave(1)",
    "while save(1) \{}",
    "while false \{ save(1) }",
    "if false \{} else if save(1) \{}",
    "if true \{} else if false \{ save(1) }",
    "if true \{} else \{ save(1) }",
    "print(1, false and not -(save(1)))",
    "print(save(1) + 1)",
    "proceed(save(1))",
  )

  plugin = "plugin p\naround h on \"save\" (path) \{ {body} }"
  expect routes_in([core, plugin]) == ["p.h -> save -> p.h"]
}

test route_of {
  `after h on "log.*" { save(1) }`                  => "p.h -> save -> log.write -> p.h"
  `after h on "log.*" { save(log.write(1)) }`       => "p.h -> log.write -> p.h"
  `around h on "*" { return proceed() }`            => ""
  `before h on "*" except "log.*" { log.write(1) }` => ""
  `before h on "*" (first) { idle() }`              => ""
  `nonreentrant before h on "*" { save(1) }`        => ""
}

test "a route passes through other hooks, even behind one that declines, but no nonreentrant one" {
  first = `plugin p` + "\n" + `before h on "idle" { log.write(1) }`
  decline = `plugin wall` + "\n" + `around h on "*" {}`
  second = `before h on "log.write" { idle() }`
  expect routes_in([core, decline, first, "plugin q\n{second}"])
    == ["p.h -> log.write -> q.h -> idle -> p.h", "q.h -> idle -> p.h -> log.write -> q.h"]
  expect routes_in([core, decline, first, "plugin q\nnonreentrant {second}"]) == []
}

test "no route goes through a nonreentrant hook" with scenarios {
  editor = `
    fn net.send(what) { print("sent", what) }
    fn buffer.save(path) { print("saved", path) }
    fn main() { buffer.save("a") }
    `
  cloud = `
    plugin cloud
    after push on "buffer.save" (path) { net.send(path) }
    `
  journal = `
    plugin journal
    nonreentrant before note on "net.*" { buffer.save("journal") }
    `
  printed = "saved a; saved journal; sent journal; sent a"
  with_tool(
    () => check_run([("core.wv", editor), ("cloud.wv", cloud), ("journal.wv", journal)], printed)
  )
}

test "a hook that only leads into someone else's recursion isn't flagged" {
  plugin = `
    plugin p
    fn spin() { spin() }
    before outer on "idle" { save(spin()) }
    before inner on "save" { save(1) }
    `
  expect routes_in([core, plugin]) == ["p.inner -> save -> p.inner"]
}

test "a plugin's function is shown as its author named it, and isn't taken for anything else" {
  plugin = `
    plugin log
    fn write() { save(1) }
    fn save(path) {}
    fn h() { idle() }
    before write on "log.write" { write() }
    before other on "idle" { h() }
    before h on "save" {}
    `
  expect routes_in([core, plugin]) == ["log.other -> log.h -> idle -> log.other"]
  expect routes_in([
    core,
    `plugin log` + "\nfn write() \{ idle() }\n" + `after h on "idle" { write() }`,
  ]) == ["log.h -> log.write -> idle -> log.h"]
}

test "a plugin's function is shown by its own name, even if the core took that" with scenarios {
  write = `fn log.write(line) { print("core", line) }`
  log = `
    plugin log
    fn write(line) { if line != "again" { flush("again") } }
    before note on "flush" (line) { write(line) }
    `
  flush = `
    fn flush(line) { log.write(line) }
    fn main() { flush("first") }
    `
  files: Files = [("write.wv", write), ("log.wv", log), ("flush.wv", flush)]
  warnings = `
    log.wv:3: warning: the hook log.note can set itself off: log.note -> log.write -> flush -> log.note
    `
  printed = "core again; core first"
  with_tool(() => check_run(files, printed, warnings))
}

test "a built-in is no stop, but a function of the core that takes its name is" {
  plugin = `plugin p` + "\n" + `before h on "*" { print(1) }`
  expect routes_in([core, plugin]) == []
  expect routes_in(["fn print(line) \{}", plugin]) == ["p.h -> print -> p.h"]
}

test "a hook is said to set itself off just when the model finds a route, however long" {
  set_time_limit(120s)
  var rng = random.new(8), without = 0, short = 0, long = 0
  for _ in 0..500 {
    world = worlds.make_long_routes(edit rng)
    expect check_world(world)
    for hook in world.hooks {
      match tracing.fewest_steps(world, hook) {
        none => without += 1
        some(steps) => if steps < 5 { short += 1 } else { long += 1 }
      }
    }
  }

  expect without >= 300 and short >= 300 and long >= 50
}
