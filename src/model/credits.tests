// Checks the credit on every line of a woven world. Its sources have one statement to a line, so
// each function's credits have to run through its source line by line.
import ../helpers { Place, line_at }
import ./model { Hook, World }

data Line { code: Text, place: Place, source: Text }

pub fn check_credits(woven: Str, world: World, sources: [Str]) {
  lines =
    woven.lines().filter(line => not line.is_empty()).map(line => read_line(line, world, sources))
  for at, line in lines {
    if line.code.starts_with("#") {
      check_comment(line, world, sources)
    } else if line.code.starts_with("fn ") {
      size = lines[at..].find_where(later => later.code == "}") else panic("it has no end")
      check_function(lines[at..=at + size], sources)
    } else if line.code.starts_with("var ") and line.code.ends_with(" = false") {
      hook = world.hooks.first_where(each => line.code.starts_with("var {each.label}__busy"))
        else panic("{line.code} isn't a hook's flag")
      expect hook.is_nonreentrant and line.source == "{hook.heading()} \{"
    } else if line.code.split('"').get(1) is some(quoted) {
      is_hooked = world.targets().any(target => target.name == quoted)
      expect line.source.contains("\"{quoted}\"") or (is_hooked and line.source.contains("hooked"))
    }
  }
}

// The place has to be the hook's first line, in its plugin's file.
pub fn check_heading(place: Place, hook: Hook, world: World, sources: [Str]) {
  expect line_at(place, sources) == "{hook.heading()} \{"
  expect world.owners[place.file] == hook.plugin
}

fn read_line(line: Str, world: World, sources: [Str]) -> Line {
  (code, some(credit)) = line.cut_last('#') else panic("no credit: {line}")
  (owner, some(written)) = credit.trim().cut(' ') else panic("no place: {line}")
  place = Place(written)
  expect owner == world.owners[place.file]
  Line { code: code.trim_end(), place, source: line_at(place, sources) }
}

// A hook's entry is credited to its heading, and the others to the function's.
fn check_comment(line: Line, world: World, sources: [Str]) {
  entry = line.code.trim_suffix(" (never runs)")
  if world.hooks.first_where(hook => entry.ends_with(" {hook.label}")) is some(hook) {
    expect entry.ends_with(". {hook.sort()} {hook.label}")
    check_heading(line.place, hook, world, sources)
  } else {
    name = line.source.trim_prefix("fn ").cut('(').0
    expect line.code == "# {name}, from the outside in:" or entry.ends_with(". the original")
    expect line.source.starts_with("fn ") and world.owners[line.place.file] == "core"
  }
}

fn check_function(lines: [Line], sources: [Str]) {
  heading = lines[0]
  first = heading.place.line
  var written = List<Int>(), last = first + 1
  while line_at(Place { ..heading.place, line: last }, sources) != "}" {
    written.push(last)
    last += 1
  }

  // The weaver adds an after hook's call inward, and a `return` to all but an around hook. It takes
  // four lines to test and set a flag, and one to clear it.
  numbers = lines[1..lines.size - 1].map(line => line.place.line)
  guard = List.filled(4, first)
  expect match heading.source.words().list() {
    ["fn", ..] | ["around", ..] => numbers == written
    ["before", ..] => numbers == written + [last]
    ["after", ..] => numbers == [first] + written + [last]
    ["nonreentrant", "before", ..] => numbers == guard + written + [last, last]
    ["nonreentrant", "after", ..] => numbers == [first] + guard + written + [last, last]
    ["nonreentrant", "around", ..] if lines[1].code.starts_with("  print(") => numbers == written
    ["nonreentrant", "around", ..] if lines[1].code.starts_with("  if ") =>
      numbers == guard + [first, last, last]
    ["nonreentrant", "around", ..] => numbers == [first, first, last, last]
    else => false
  }

  expect lines[lines.size - 1].place.line == last
  expect lines.all(line => line.place.file == heading.place.file)
}
