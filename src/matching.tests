import server/scenarios { CommandResult, run_command, write_file }
import ./commands { check_run }
import ./helpers { output_of, warnings_in, woven_text }
import ./main { with_tool }
import ./model/model

const core = `
  fn file.save(path) {}
  fn file.save_all() {}
  fn tab.save(tab, how) {}
  fn main() { print(file.save(1), file.save_all(), tab.save(1, 2)) }
  `

const buffers = `
  fn log.write(line) { print("log:", line) }
  fn buffer.open(path) { print("opened", path) }
  fn buffer.peek(path) { print("peeked", path) }
  fn buffer.save(path, contents) {
    print("wrote", contents, "to", path)
    return true
  }
  fn main() {
    buffer.open("a")
    buffer.peek("a")
    print(buffer.save("a", "milk"))
  }
  `

fn hooked_by(heading: Str) -> Text {
  output = output_of([core, "plugin p\nbefore h on {heading} \{ print(hooked) }"])
  output.trim_suffix("nil nil nil").replace(";", "").trim()
}

// Every text of up to `size` of these characters, but for the empty one.
fn spellings(characters: Str, size: Int) -> List<Text> {
  if size == 0 { return [] }
  endings = [""] + spellings(characters, size - 1)
  characters.char_list().flat_map(first => endings.map(ending => "{first}{ending}"))
}

// Which functions a hook goes on

test hooked_by {
  `"file.save"`                           => "file.save"
  `"file.*"`                              => "file.save file.save_all"
  `"*.save"`                              => "file.save tab.save"
  `"*save*"`                              => "file.save file.save_all tab.save"
  `"*"`                                   => "main file.save file.save_all tab.save"
  `"*" (first)`                           => "file.save tab.save"
  `"save"`                                => ""
  `"tab.*", "file.save"`                  => "file.save tab.save"
  `"file.*", "*.save", "file.save"`       => "file.save file.save_all tab.save"
  `"*" except "main", "*_all"`            => "file.save tab.save"
  `"file.save", "*.save" except "file.*"` => "tab.save"
  `"*" except "tab.save" (first)`         => "file.save"
}

test "each short pattern matches the names that it should" {
  names = spellings("ab", 3) + ["a.b", "a.b.a", "A"]
  source = names.map(name => "fn {name}() \{}\n").join("")
  for pattern in spellings("ab.*", 4) {
    woven = woven_text([source, "plugin p\nbefore h on \"{pattern}\" \{}"])
    expect names.filter(name => woven.contains("# {name}, from the outside in:"))
      == names.filter(name => model.fits(pattern, name))
  }
}

test "a hook goes once on a function that fits two of its patterns" with scenarios {
  trace = `
    plugin trace
    before all on "buffer.*", "*" except "log.*", "*.peek", "main" (path) {
      log.write(hooked + " " + path)
    }
    `
  printed = "log: buffer.open a; opened a; peeked a; log: buffer.save a; wrote milk to a; true"
  with_tool(() => check_run([("core.wv", buffers), ("trace.wv", trace)], printed))
}

test "a function that's left out counts for no request and no warning" {
  plugin = `
    plugin p
    before wide on "tab.*", "file.*" except "*_all" (x, y) {}
    before first on "*.save" except "tab.save" {}
    order p.wide outside p.first
    `
  expect warnings_in([core, plugin]) == [
    "b:2: warning: the hook p.wide names 2 parameters, too many to match file.save",
    "b:4: warning: `order p.wide outside p.first` has no effect: they share no function",
  ]
}

// Hooks that match nothing

test "a hook that matches nothing is flagged, and the rest is woven" with scenarios {
  with_tool(() => {
    write_file("p.wv", "plugin p\nbefore h on \"f\" \{}")
    expect run_command("core.wv p.wv") == CommandResult {
      stdout: run_command("core.wv").stdout,
      stderr: "p.wv:2: warning: the hook p.h matches nothing: the core has no function \"f\"\n",
    }
  })
}

test "a hook is flagged if it matches nothing, or skips a function that has its name" {
  plugin = `
    plugin p
    fn helper() {}
    before fine on "*.save" (x) {}
    before typo on "file.sav" {}
    before private on "*helper" {}
    before builtin on "print" {}
    before wide on "*.save*" (x, y) {}
    `
  expect warnings_in([core, plugin]) == [
    `b:4: warning: the hook p.typo matches nothing: the core has no function "file.sav"`,
    `b:5: warning: the hook p.private matches nothing: the core has no function "*helper"`,
    `b:6: warning: the hook p.builtin matches nothing: the core has no function "print"`,
    "b:7: warning: the hook p.wide names 2 parameters, too many to match file.save, file.save_all",
  ]
}

test "a hook that's left with no function is told why, once" {
  plugin = `
    plugin p
    before typos on "file.sav", "tabs.*" except "main" {}
    before emptied on "tab.*", "typo" except "*.save", "typo" (x, y, z) {}
    `
  expect warnings_in([core, plugin]) == [
    `b:2: warning: the hook p.typos matches nothing: the core has no function "file.sav" or "tabs.*"`,
    "b:3: warning: the hook p.emptied matches nothing: `except` leaves out every function that it would match",
  ]
}

test "a hook whose exceptions leave it no function matches nothing" with scenarios {
  trace = `
    plugin trace
    before all on "log.*", "buffer.peek" except "*.write", "buffer.*" { log.write(hooked) }
    `
  warning = "trace.wv:2: warning: the hook trace.all matches nothing: `except` leaves out every function that it would match"
  printed = "opened a; peeked a; wrote milk to a; true"
  with_tool(() => check_run([("core.wv", buffers), ("trace.wv", trace)], printed, warning))
}

// Idle patterns and exceptions

test "each idle pattern is flagged, in written order and by names alone" {
  plugin = `
    plugin p
    before a on "z*", "file.*", "file.save", "bufer.*" except "tab.save", "*_all", "*l", "log.wrte" {}
    before b on "tab.*", "main", "file.*" except "*_all" (x) {}
    before c on "main", "typo" (x) {}
    `
  expect warnings_in([core, plugin]) == [
    `b:2: warning: the pattern "z*" of the hook p.a fits no function`,
    `b:2: warning: the pattern "bufer.*" of the hook p.a fits no function`,
    `b:2: warning: the exception "tab.save" of the hook p.a leaves nothing out`,
    `b:2: warning: the exception "log.wrte" of the hook p.a leaves nothing out`,
    "b:3: warning: the hook p.b names 1 parameter, too many to match main",
    `b:4: warning: the pattern "typo" of the hook p.c fits no function`,
    "b:4: warning: the hook p.c names 1 parameter, too many to match main",
  ]
}

test "a pattern isn't idle just because all that it fits is left out" {
  expect warnings_in([core, "plugin p\nbefore h on \"main\", \"tab.*\" except \"tab.save\" \{}"])
    == []
}

test "an exception that leaves nothing out is flagged" with scenarios {
  trace = `
    plugin trace
    before all on "buffer.*" except "*.peek", "log.write" { log.write(hooked) }
    `
  warning =
    "trace.wv:2: warning: the exception \"log.write\" of the hook trace.all leaves nothing out"
  printed = "log: buffer.open; opened a; peeked a; log: buffer.save; wrote milk to a; true"
  with_tool(() => check_run([("core.wv", buffers), ("trace.wv", trace)], printed, warning))
}
