// When a nonreentrant hook is busy, and the code that keeps track of that.
import random
import server/scenarios
import ./commands { check_run }
import ./helpers { output_of, woven_text }
import ./main { with_tool }
import ./model/checks { check_world }
import ./model/playing
import ./model/worlds

test "a nonreentrant hook's flag is kept by code that's credited to its first and last lines" {
  plugin = `
    plugin p
    nonreentrant before x on "f" {
      f(1)
    }
    nonreentrant after y on "f" {
      f(2)
    }
    nonreentrant around z on "f" (n) {
      return proceed(n + 1)
    }
    `
  expect woven_text(["fn f(result) \{}", plugin]) == `
    var p.x__busy = false # p b:2
    var p.y__busy = false # p b:5
    var p.z__busy = false # p b:8

    # f, from the outside in: # core a:1
    #   1. nonreentrant before p.x # p b:2
    #   2. nonreentrant after p.y # p b:5
    #   3. nonreentrant around p.z # p b:8
    #   4. the original # core a:1
    fn f(result) { # p b:2
      if p.x__busy { # p b:2
        return f__p__y(result) # p b:2
      } # p b:2
      p.x__busy = true # p b:2
      f(1) # p b:3
      p.x__busy = false # p b:4
      return f__p__y(result) # p b:4
    } # p b:4

    fn f__p__y(result) { # p b:5
      var result_2 = f__p__z(result) # p b:5
      if p.y__busy { # p b:5
        return result_2 # p b:5
      } # p b:5
      p.y__busy = true # p b:5
      f(2) # p b:6
      p.y__busy = false # p b:7
      return result_2 # p b:7
    } # p b:7

    fn f__p__z(result) { # p b:8
      if p.z__busy { # p b:8
        return f__original(result) # p b:8
      } # p b:8
      p.z__busy = true # p b:8
      var result_2 = f__p__z__body(result) # p b:8
      p.z__busy = false # p b:10
      return result_2 # p b:10
    } # p b:10

    fn f__p__z__body(n) { # p b:8
      return f__p__z__proceed(n + 1) # p b:9
    } # p b:10

    fn f__p__z__proceed(result) { # p b:8
      p.z__busy = false # p b:8
      var result_2 = f__original(result) # p b:8
      p.z__busy = true # p b:10
      return result_2 # p b:10
    } # p b:10

    fn f__original(result) { # core a:1
    } # core a:1
    `
}

test "a nonreentrant hook's flag clashes with nobody's names" with scenarios {
  core = `
    var busy = "core"
    var trace.all__busy = "mine"
    fn log.write(line) { print("log:", line) }
    fn except(nonreentrant) { return nonreentrant + 1 }
    fn main() {
      log.write(except(1))
      print(busy, trace.all__busy)
    }
    `
  trace = `
    plugin trace
    var all_busy = 0
    nonreentrant after all on "*" -> result {
      var busy = all_busy + 1
      all_busy = busy
      log.write(text(except(busy * 10)) + " " + hooked + " gave " + text(result))
    }
    `
  printed =
    "log: 11 except gave 2; log: 2; log: 21 log.write gave nil; core mine; log: 31 main gave nil"
  with_tool(() => check_run([("core.wv", core), ("trace.wv", trace)], printed))
}

test "a recursive function gets a nonreentrant hook at every level, but not from the hook's body" {
  down = "fn down(n) \{ if n > 0 \{ down(n - 1) } }\nfn main() \{ down(2) }"
  (kind, ending, expected) = each(
    ("before", "", "2; 1; 0"),
    ("after", "", "0; 1; 2"),
    ("around", "proceed(n)\ndown(9)", "2; 1; 0"),
  )

  hook = "nonreentrant {kind} h on \"down\" (n) \{\nprint(n)\ndown(9)\n{ending} }"
  expect output_of([down, "plugin p\n{hook}"]) == expected
}

test "however an around hook's body ends, it stops being busy" {
  ending = each("", "return", "return f(0)", "while true \{ if true \{ return proceed() } }")
  plugin = "plugin p\nnonreentrant around h on \"f\" \{\nprint(hooked)\n{ending} }"
  expect output_of(["fn f(a) \{}\nfn main() \{ f(f(1)) }", plugin]) == "f; f"
}

test "a hook that's busy is passed through on every function that it's on" {
  core = `
    fn f(a, b) {
      print("f", a, b)
      return a + b
    }
    fn main() { print("got", f(1, 2)) }
    `
  plugin = `
    plugin p
    nonreentrant around h on "*" {
      print(hooked, f(3, 4))
      return "declined"
    }
    `
  expect output_of([core, plugin]) == "f 3 4; main 7"
}

test "other hooks run, and may decline, while a nonreentrant one is busy" with scenarios {
  core = `
    fn buffer.save(path, contents) {
      print("wrote", contents, "to", path)
      return true
    }
    fn main() {
      print(buffer.save("a", "milk"))
      print(buffer.save("b", "eggs"))
    }
    `
  backup = `
    plugin backup
    nonreentrant before copy on "buffer.save" (path, contents) {
      print("copy gave", buffer.save(path + "~", contents))
    }
    after done on "buffer.save" (path) -> saved { print("done", path, saved) }
    `
  readonly = `
    plugin readonly
    order readonly inside backup
    around guard on "buffer.save" (path) {
      if path == "b~" { return false }
      return proceed(path)
    }
    `
  printed = "wrote milk to a~; done a~ true; copy gave true; wrote milk to a; done a true; true; done b~ false; copy gave false; wrote eggs to b; done b true; true"
  with_tool(
    () => check_run([("core.wv", core), ("backup.wv", backup), ("readonly.wv", readonly)], printed)
  )
}

test "a nonreentrant hook is busy in `proceed`'s arguments, but not in the call" with scenarios {
  core = `
    fn sum(n) {
      if n <= 0 { return 0 }
      return n + sum(n - 1)
    }
    fn main() {
      print(sum(2))
      print(sum(9))
      print(sum(0))
    }
    `
  watch = `
    plugin watch
    nonreentrant around see on "sum" (n) {
      print("see", n)
      if n > 5 { return sum(3) }
      var total = proceed(n + sum(0))
      print("left", n, sum(2))
      return total
    }
    `
  printed = "see 2; see 1; see 0; left 0 3; left 1 3; left 2 3; 3; see 9; 6; see 0; left 0 3; 0"
  with_tool(() => check_run([("core.wv", core), ("watch.wv", watch)], printed))
}

test "nonreentrant hooks of each kind are often passed through, just as the model's are" {
  set_time_limit(120s)
  var rng = random.new(7), passes = Map<Text, Int>()
  for _ in 0..300 {
    world = worlds.make_calls_while_busy(edit rng)
    expect check_world(world)
    passed_through = playing.play_out(world).passed_through
    for hook in world.hooks {
      if passed_through.has(hook.label) { passes.increment(hook.kind.name) }
    }
  }

  expect passes.size == 3 and passes.all((_, count) => count >= 50)
}
