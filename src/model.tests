// Random editors with plugins, and a slow account of what they should do. It looks hooks up as it
// runs, and tries every nesting. It calls none of the weaver's code.
import random

// Everyone draws on these few names, which include ones that the weaver would like to use.
const pool: List<Text> = ["a", "b", "a_2", "result"]
const plugin_names: List<Text> = ["p", "q", "r"]
pub const targets: List<Text> = ["f.x", "f.y"]

table Pattern | text: Str | has_x: Bool | has_y: Bool {
  exact       | "f.x"     | true        | false
  prefix      | "f.*"     | true        | true
  suffix      | "*y"      | false       | true
  stray       | "g*"      | false       | false
}

pub type Kind = before | after | around
pub type Word = before | after | outside | inside

pub data Hook {
  plugin: Text,
  label: Text,
  kind: Kind,
  pattern: Pattern,
  parameters: List<Text>,
  result: Text?,
  local: Text?,
  shown: List<Text>,  // the variables that it prints
  proceeds: Int,
}

pub data Order { left: Text, word: Word, right: Text }

pub data World {
  parameters: List<Text>,
  // PLUGIN.NAME, for each global and function of the core's that a plugin hides
  private: Set<Text>,
  hooks: List<Hook>,
  orders: List<Order>,
}

fn pick<T: Copy>(edit rng: random.Rng, choices: [T]) -> T { choices[rng.below(choices.size)] }

fn shuffled_pool(edit rng: random.Rng) -> List<Text> {
  var names = copy pool
  rng.shuffle(edit names)
  names
}

pub fn make_world(edit rng: random.Rng) -> World {
  var private = Set<Text>(), hooks = List<Hook>(), orders = List<Order>()
  for plugin in plugin_names {
    for name in pool + ["whose"] {
      if rng.below(3) == 0 { private.add("{plugin}.{name}") }
    }

    for number in 0..rng.below(3) {
      names = shuffled_pool(edit rng)
      kind = pick(edit rng, Kind.all)
      hooks.push(Hook {
        plugin,
        label: "{plugin}.h{number}",
        kind,
        pattern: pick(edit rng, [Pattern.exact, :prefix, :prefix, :prefix, :suffix, :stray]),
        parameters: names[..rng.below(3)],
        result: if kind is :after and rng.below(2) == 0 { names[2] } else { none },
        local: if rng.below(2) == 0 { names[3] } else { none },
        shown: shuffled_pool(edit rng)[..rng.below(5)],
        proceeds: rng.below(3),
      })
    }
  }

  parties = plugin_names + hooks.map(hook => hook.label)
  for _ in 0..rng.below(5) {
    left = pick(edit rng, parties)
    right = pick(edit rng, parties)

    // One that names a party twice is nearly always a cycle, so few of those are kept.
    if left == right and rng.below(5) > 0 { continue }
    orders.push(Order { left, word: pick(edit rng, Word.all), right })
  }

  World { parameters: shuffled_pool(edit rng)[..2], private, hooks, orders }
}

// The core's source, and then each plugin's.
pub fn World.sources(self) -> List<Text> {
  var core = pool.map(name => "var {name} = \"core.{name}\"")
  core.push(`fn whose() { return "core" }`)
  for target in targets {
    core.push("fn {target}({@parameters.join(", ")}) \{")
    core.push("print(\"{target}\", {@parameters.join(", ")})")
    core.push("return {@parameters.join(" + ")} }")
  }

  core.push(`fn main() { print(f.x("1", "2"), f.y("3", "4")) }`)
  for order in @orders { core.push(order.source()) }

  var sources: List<Text> = [core.join("\n")]
  for plugin in plugin_names {
    var lines: List<Text> = ["plugin {plugin}"]
    for name in pool {
      if @private.has("{plugin}.{name}") { lines.push("var {name} = \"{plugin}.{name}\"") }
    }

    if @private.has("{plugin}.whose") { lines.push("fn whose() \{ return \"{plugin}\" }") }
    for hook in @hooks {
      if hook.plugin == plugin { lines.append(hook.source()) }
    }

    sources.push(lines.join("\n"))
  }

  sources
}

pub fn Order.source(self) -> Text { "order {@left} {@word.name} {@right}" }

fn Hook.source(self) -> List<Text> {
  name = @label.trim_prefix("{@plugin}.")
  arrow = if @result is some(result) { "-> {result}" } else { "" }
  heading = "{@kind.name} {name} on \"{@pattern.text}\" ({@parameters.join(", ")}) {arrow} \{"
  var lines: List<Text> = [heading]
  if @local is some(local) { lines.push("var {local} = \"local\"") }
  lines.push("print(\"{@label}\", hooked, whose(), {@shown.join(", ")})")
  if @kind is :around {
    arguments = @parameters.map(parameter => "{parameter} + \"!\"").join(", ")
    for _ in 0..@proceeds { lines.push("print(\"{@label} got\", proceed({arguments}))") }
    lines.push("return \"{@label}\"")
  }

  lines + ["}"]
}

pub fn Hook.is_on(self, target: Str) -> Bool {
  if target == "f.x" { @pattern.has_x } else { @pattern.has_y }
}

// Every nesting of a function's hooks, from the outside in, that honors all of the requests.
pub fn World.nestings(self, target: Str) -> List<List<Hook>> {
  permutations(@hooks.filter(hook => hook.is_on(target)))
    .filter(nesting => @orders.all(order => honors(nesting, order)))
}

// The one that's used has the first hook to be loaded as far out as it can be, then the second, and
// so on. So it's the order of loading, if that honors the requests.
pub fn World.nesting(self, target: Str) -> List<Hook> {
  loaded = @hooks.filter(hook => hook.is_on(target))
  @nestings(target).min_by(nesting => loaded.map(hook => position(nesting, hook)))
    else panic("the requests contradict each other")
}

fn permutations(hooks: [Hook]) -> List<List<Hook>> {
  if hooks.is_empty() { return [[]] }
  var all = List<List<Hook>>()
  for at, hook in hooks {
    for rest in permutations(hooks[..at] + hooks[at + 1..]) { all.push([hook] + rest) }
  }

  all
}

pub fn honors(nesting: [Hook], order: Order) -> Bool {
  var is_met = false, is_ever_kept = false
  for left in nesting {
    for right in nesting {
      if not order.is_about(left, right) { continue }
      is_kept = order.is_kept(nesting, left, right)
      is_across = order.word is :before | :after and (left.kind is :after) != (right.kind is :after)
      if not is_kept and not is_across { return false }
      is_met = true
      if is_kept { is_ever_kept = true }
    }
  }

  is_ever_kept or not is_met
}

pub fn Order.is_about(self, left: Hook, right: Hook) -> Bool {
  (@left == left.plugin or @left == left.label)
    and (@right == right.plugin or @right == right.label)
    and (left.label != right.label or @left == @right)
}

pub fn Order.is_kept(self, nesting: [Hook], left: Hook, right: Hook) -> Bool {
  // The order in which the hooks start, if each proceeds once.
  starts = nesting.filter(hook => hook.kind is not :after)
    + nesting.filter(hook => hook.kind is :after).reversed()
  match @word {
    :before => position(starts, left) < position(starts, right)
    :after => position(starts, left) > position(starts, right)
    :outside => position(nesting, left) < position(nesting, right)
    :inside => position(nesting, left) > position(nesting, right)
  }
}

fn position(hooks: [Hook], hook: Hook) -> Int { hooks.find(hook) else panic("it's one of them") }

// Calls the function through these hooks, adds what's printed to the log, and returns the result.
pub fn World.call(
  self,
  target: Str,
  nesting: [Hook],
  arguments: [Text],
  edit log: List<Text>,
) -> Text {
  [hook, ..] = nesting else {
    log.push("{target} {arguments.join(" ")}")
    return arguments.join("")
  }

  var answer = ""
  if hook.kind is :after { answer = @call(target, nesting[1..], arguments, edit log) }
  var words: List<Text> = [hook.label, target, @owner_of("whose", hook)]
  for name in hook.shown {
    words.push(
      if hook.parameters.find(name) is some(at) {
        arguments[at]
      } else if hook.result == name {
        answer
      } else if hook.local == name {
        "local"
      } else {
        "{@owner_of(name, hook)}.{name}"
      }
    )
  }

  log.push(words.join(" "))
  match hook.kind {
    :after => answer
    :before => @call(target, nesting[1..], arguments, edit log)
    :around => {
      var changed = copy arguments
      for at in 0..hook.parameters.size { changed[at] += "!" }
      for _ in 0..hook.proceeds {
        got = @call(target, nesting[1..], changed, edit log)
        log.push("{hook.label} got {got}")
      }

      hook.label
    }
  }
}

fn World.owner_of(self, name: Str, hook: Hook) -> Text {
  if @private.has("{hook.plugin}.{name}") { hook.plugin } else { "core" }
}
