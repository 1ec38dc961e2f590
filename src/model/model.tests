// An editor with plugins, and a slow account of how their hooks should nest, which tries every
// nesting. Like the rest of the model, it calls none of the weaver's code.
import ./code { Step, Term }
import ./tracing

pub type Kind = before | after | around
pub type Word = before | after | outside | inside

pub data Global { owner: Text, name: Text }
pub data Function { owner: Text, name: Text, parameters: List<Text>, steps: List<Step> }

pub data Hook {
  plugin: Text,
  label: Text,
  is_nonreentrant: Bool = false,
  kind: Kind,
  patterns: List<Text>,
  exceptions: List<Text> = [],
  parameters: List<Text>,
  result: Text?,
  steps: List<Step>,
}

pub data Order { left: Text, word: Word, right: Text }

// The owners and the hooks are in the order they're loaded.
pub data World {
  owners: List<Text>,
  globals: List<Global> = [],
  functions: List<Function> = [],
  hooks: List<Hook> = [],
  orders: List<Order> = [],
  coins: List<Bool> = [],
}

pub fn Global.initial(self) -> Text { "{@owner}'s {@name}" }

// A file for each owner.
pub fn World.sources(self) -> List<Text> { @owners.map(owner => @source_of(owner).join("\n")) }

fn World.source_of(self, owner: Str) -> List<Text> {
  var lines: List<Text> = if owner == "core" {
    code.coin_source(@coins)
  } else {
    ["plugin {owner}"]
  }

  for global in @globals {
    if global.owner == owner { lines.push("var {global.name} = \"{global.initial()}\"") }
  }

  for function in @functions {
    heading = "fn {function.name}({function.parameters.join(", ")})"
    if function.owner == owner { lines.append(code.block_source(heading, function.steps)) }
  }

  for hook in @hooks {
    if hook.plugin == owner { lines.append(code.block_source(hook.heading(), hook.steps)) }
  }

  if owner == "core" { lines.append(@orders.map(order => order.source())) }
  lines
}

pub fn Order.source(self) -> Text { "order {@left} {@word.name} {@right}" }

// Requests for when hooks start don't contradict those for how they nest.
pub fn Order.is_about_time(self) -> Bool { @word is :before | :after }

// Whether the request puts one hook ahead of another, whatever their functions and kinds.
pub fn Order.puts_ahead(self, first: Hook, second: Hook) -> Bool {
  if @word is :before | :outside { @is_about(first, second) } else { @is_about(second, first) }
}

// All of the hooks, and an unnamed one for each plugin, which goes by the plugin's name.
pub fn World.hooks_to_line_up(self) -> List<Hook> {
  @hooks + @owners.map(owner => bare_hook(owner, owner, :before, ""))
}

// Whether those can be put in a row that agrees with the requests of each sort.
pub fn World.can_line_up(self) -> Bool {
  [true, false].all(is_about_time => {
    can_line_up(
      @hooks_to_line_up(),
      @orders.filter(order => order.is_about_time() == is_about_time),
    )
  })
}

// A hook that's behind none of the others can go first.
fn can_line_up(hooks: [Hook], orders: [Order]) -> Bool {
  rest =
    hooks.filter(hook => hooks.any(other => orders.any(order => order.puts_ahead(other, hook))))
  hooks.is_empty() or (rest.size < hooks.size and can_line_up(rest, orders))
}

pub fn bare_hook(plugin: Str, label: Str, kind: Kind, pattern: Str) -> Hook {
  steps: List<Step> = [:show([Term.word(label)])]
  Hook { plugin, label, kind, patterns: [pattern], parameters: [], result: none, steps }
}

pub fn Hook.heading(self) -> Text {
  name = @label.trim_prefix("{@plugin}.")
  arrow = if @result is some(result) { " -> {result}" } else { "" }
  except = if @exceptions.is_empty() { "" } else { " except {quoted(@exceptions).join(", ")}" }
  "{@sort()} {name} on {quoted(@patterns).join(", ")}{except} ({@parameters.join(", ")}){arrow}"
}

pub fn Hook.sort(self) -> Text {
  if @is_nonreentrant { "nonreentrant {@kind.name}" } else { @kind.name }
}

pub fn quoted(patterns: [Text]) -> List<Text> { patterns.map(pattern => "\"{pattern}\"") }

// The functions that can be hooked. No pattern matches `coin`.
pub fn World.targets(self) -> List<Function> {
  @functions.filter(function => function.owner == "core")
}

pub fn Hook.is_on(self, target: Function) -> Bool {
  @names(target) and @parameters.size <= target.parameters.size
}

pub fn Hook.names(self, target: Function) -> Bool {
  @patterns.any(pattern => fits(pattern, target.name))
    and @exceptions.all(exception => not fits(exception, target.name))
}

pub fn fits(pattern: [u8], name: [u8]) -> Bool {
  first = pattern.first() else return name.is_empty()
  if first != '*' {
    return name.first() == first and fits(pattern[1..], name[1..])
  }

  fits(pattern[1..], name) or (not name.is_empty() and fits(pattern, name[1..]))
}

// Every nesting of a function's hooks, from the outside in, that honors all of the requests.
pub fn World.nestings(self, target: Function) -> List<List<Hook>> {
  permutations(@hooks.filter(hook => hook.is_on(target)))
    .filter(nesting => @orders.all(order => honors(nesting, order)))
}

// The one that's used has the first hook to be loaded as far out as it can be, then the second, and
// so on. So it's the order of loading, if that honors the requests.
pub fn World.nesting(self, target: Function) -> List<Hook> {
  loaded = @hooks.filter(hook => hook.is_on(target))
  @nestings(target).min_by(nesting => loaded.map(hook => position(nesting, hook)))
    else panic("the requests contradict each other")
}

// The outermost hook on the function that nothing gets past.
pub fn World.replacer(self, target: Function) -> Hook? {
  outermost = try @nesting(target).first_where(hook => hook.is_replacing())
  if not outermost.is_nonreentrant { return outermost }
  @rounds().last()?.get(target.name)?.replacer()
}

// A function's hooks, of which the first `passed` are known to let calls go on inward.
pub data Way { nesting: List<Hook>, passed: Size = 0 }

pub fn Way.replacer(self) -> Hook? { @nesting[@passed..].first_where(hook => hook.is_replacing()) }

pub fn Way.kept_hooks(self) -> List<Hook> {
  replacer = @replacer() else return @nesting
  @nesting[..=position(@nesting, replacer)]
}

pub type Ways = Map<Text, Way>

// At first every replacing hook shuts off what's inside it. Each round then lets calls through the
// nonreentrant ones whose bodies lead to their functions, by the code that's kept so far.
pub fn World.rounds(self) -> List<Ways> {
  var rounds: List<Ways> = [
    Map.of(@targets(), target => (target.name, Way { nesting: @nesting(target) })),
  ]
  loop {
    before = rounds[rounds.size - 1]
    var after = copy before
    for name, way in before {
      hook = way.replacer() else continue
      if hook.is_nonreentrant and tracing.can_call(self, hook, name, before) {
        after[name] = Way { ..way, passed: position(way.nesting, hook) + 1 }
      }
    }

    if after == before { return rounds }
    rounds.push(after)
  }
}

pub fn Hook.is_replacing(self) -> Bool {
  @kind is :around and not code.words_in(@steps).has("proceed(")
}

// The hooks that are nested inside that one.
pub fn World.shut_off(self, target: Function) -> List<Hook> {
  replacer = @replacer(target) else return []
  nesting = @nesting(target)
  nesting[position(nesting, replacer) + 1..]
}

fn permutations(hooks: [Hook]) -> List<List<Hook>> {
  if hooks.is_empty() { return [[]] }
  var all = List<List<Hook>>()
  for at, hook in hooks {
    for rest in permutations(hooks[..at] + hooks[at + 1..]) { all.push([hook] + rest) }
  }

  all
}

// An after hook's start is only compared with another kind's if the request names both.
fn honors(nesting: [Hook], order: Order) -> Bool {
  for left in nesting {
    for right in nesting {
      if not order.is_about(left, right) or order.is_kept(nesting, left, right) { continue }
      is_across = order.is_about_time() and (left.kind is :after) != (right.kind is :after)
      if not is_across or (order.left == left.label and order.right == right.label) { return false }
    }
  }

  true
}

// If the side that should start first has hooks on the function, but only after hooks, this is the
// first of them, and the other side's first before or around hook.
pub fn World.late_start(self, order: Order, target: Function) -> (Hook, Hook)? {
  if not order.is_about_time() { return none }
  hooks = @hooks.filter(hook => hook.is_on(target))
  ahead = hooks.filter(hook => hooks.any(other => order.puts_ahead(hook, other)))
  behind = hooks.filter(hook => hooks.any(other => order.puts_ahead(other, hook)))
  if ahead.any(hook => hook.kind is not :after) { return none }
  (try ahead.first(), try behind.first_where(hook => hook.kind is not :after))
}

pub fn Order.is_about(self, left: Hook, right: Hook) -> Bool {
  (@left == left.plugin or @left == left.label)
    and (@right == right.plugin or @right == right.label)
    and (left.label != right.label or @left == @right)
}

pub fn Order.is_kept(self, nesting: [Hook], left: Hook, right: Hook) -> Bool {
  // The order in which the hooks start, if each proceeds once.
  starts = nesting.filter(hook => hook.kind is not :after)
    + nesting.filter(hook => hook.kind is :after).reversed()
  match @word {
    :before => position(starts, left) < position(starts, right)
    :after => position(starts, left) > position(starts, right)
    :outside => position(nesting, left) < position(nesting, right)
    :inside => position(nesting, left) > position(nesting, right)
  }
}

pub fn Order.depends_on_nesting(self, left: Hook, right: Hook) -> Bool {
  @is_kept([left, right], left, right) != @is_kept([right, left], left, right)
}

// The hooks that a request is about, wherever two of them are on one function.
pub fn World.pairs_under(self, order: Order) -> List<(Hook, Hook)> {
  var pairs = List<(Hook, Hook)>()
  for left in @hooks {
    for right in @hooks.filter(hook => order.is_about(left, hook)) {
      if @targets().any(target => left.is_on(target) and right.is_on(target)) {
        pairs.push((left, right))
      }
    }
  }

  pairs
}

fn position(hooks: [Hook], hook: Hook) -> Int {
  hooks.find_where(each => each.label == hook.label) else panic("it's one of them")
}
