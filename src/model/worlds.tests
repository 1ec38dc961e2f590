// Makes random editors with plugins, whose names clash on purpose.
import random
import ./code { Arm, Step, Term }
import ./model { Function, Global, Hook, Kind, Order, Word, World, bare_hook }

// Everyone draws on these few names, which include ones that the weaver would like to use.
const pool: List<Text> = ["a", "b", "a_2", "result"]
const targets: List<Text> = ["f.x", "f.y"]
const patterns: List<Text> = ["f.x", "f.*", "f.*", "f.*", "*y", "*.*", "g*"]
const narrow_patterns: List<Text> = ["f.x", "f.y", "f.x_*", "*x", "*.whose", "g"]

// The last plugin's `x` would be woven as `f.x`, and its `x__original` as a layer of that.
const plugins: List<Text> = ["p", "q", "f"]

// Anyone may also define these, which a plugin's definitions or a layer would like to be called.
const extra_globals: List<Text> = ["p.a", "p.a_2", "q.result", "f.b", "x", "p.h0__busy", "h0__busy"]

const extra_functions: List<Text> = [
  "x", "x__original", "f.x", "f.x_2", "f.x__original", "f.x__original_2", "f.x__p__h0",
  "f.y__q__h0", "p.x", "a", "f.x__p__h0__body", "f.x__p__h0__proceed",
]

type Maker { rng: random.Rng, words: Int = 0, proceeds_left: Int = 0 }

// What the code at one point may use.
data Sight {
  globals: List<Text>,
  functions: List<Text>,
  parameters: List<Text>,
  locals: List<Text> = [],
  hook: Kind? = none,
  depth: Int = 0,
  may_call: Bool = false,  // Only an arm may, so recursion ends when the coins do.
}

pub fn make_world(edit rng: random.Rng) -> World {
  var maker = Maker { rng: random.new(u64(rng.below(1 << 60))) }
  var world = World { owners: ["core"] + plugins }
  maker.rng.shuffle(edit world.owners)
  for owner in copy world.owners { maker.declare(owner, edit world) }

  // The bodies come once every name is known, so that any of them may call any other.
  for at in 0..world.functions.size {
    function = copy world.functions[at]
    world.functions[at].steps = maker.body(function, world)
  }

  for plugin in world.owners.filter(owner => owner != "core") {
    for number in 0..maker.rng.below(3) { world.hooks.push(maker.hook(plugin, number, world)) }
  }

  world.functions.push(maker.main(world))
  world.orders = maker.orders(plugins + world.hooks.map(hook => hook.label))
  world.coins = List.filled_by(24, _ => not maker.one_in(3))
  world
}

// A world with no requests, whose nonreentrant hooks call a function that's likely to have them.
// Some do that with no coin to stop them, and some among a `proceed`'s arguments.
pub fn make_echoes(edit rng: random.Rng) -> World {
  var world = World { ..make_world(edit rng), orders: [] }
  var maker = Maker { rng: random.new(u64(rng.below(1 << 60))) }
  for edit hook in world.hooks {
    if not hook.is_nonreentrant { continue }
    echo = Term.call(maker.pick(targets), [Term.hooked, Term.word("{hook.label}'s echo")])
    is_in_proceed = hook.kind is :around and maker.one_in(2)
    term: Term = if is_in_proceed { :proceed(hook.parameters.map(_ => echo)) } else { echo }
    hook.steps.insert(1 + maker.rng.below(hook.steps.size), :show([term]))
  }

  world
}

// Functions and hooks that each call one or two others, so that routes are sparse and often long.
// The plugins' functions hide some of the core's. Nothing is run, since main calls none of them.
pub fn make_maze(edit rng: random.Rng) -> World {
  var maker = Maker { rng: random.new(u64(rng.below(1 << 60))) }
  var world = World { owners: ["core", "p", "q"] }
  names: List<Text> = ["a", "b", "c", "d", "e", "h0", "p.a", "p.h0"]
  for owner in copy world.owners {
    for name in names {
      if owner != "core" and not maker.one_in(4) { continue }
      steps = maker.calls(names, maker.rng.below(2))
      world.functions.push(Function { owner, name, parameters: [], steps })
    }
  }

  for plugin in ["p", "q"] {
    for number in 0..3 {
      hook = bare_hook(plugin, "{plugin}.h{number}", maker.pick(Kind.all), maker.pick(names))
      steps = hook.steps + maker.calls(names, 1 + maker.rng.below(2))
      world.hooks.push(Hook { ..hook, is_nonreentrant: maker.one_in(6), steps })
    }
  }

  world.functions.push(Function { owner: "core", name: "main", parameters: [], steps: [] })
  world
}

// Many replacing hooks, most of them nonreentrant, with few calls among them. So a busy one is
// passed through on some of its functions and not on others. A coin guards each call but main's.
pub fn make_usurpers(edit rng: random.Rng) -> World {
  var maker = Maker { rng: random.new(u64(rng.below(1 << 60))) }
  var world = World { owners: ["core", "p"], coins: List.filled(24, true) }
  names: List<Text> = ["f.x", "f.y", "g.x", "g.y"]
  for name in names {
    steps = [Step.show([Term.word(name)])] + maker.maybe_call(names)
    world.functions.push(Function { owner: "core", name, parameters: [], steps })
  }

  for number in 0..4 {
    kind = if maker.one_in(3) { maker.pick(Kind.all) } else { Kind.around }
    hook = bare_hook("p", "p.h{number}", kind, maker.pick(names + ["f.*", "*.x"]))
    steps = hook.steps + maker.maybe_call(names)
    world.hooks.push(Hook { ..hook, is_nonreentrant: not maker.one_in(4), steps })
  }

  world.functions.push(maker.main(world))
  world
}

// Each function has one or two hooks of its own, nearly all of them nonreentrant and replacing. So
// one's way back often goes through what another may shut off.
pub fn make_detours(edit rng: random.Rng) -> World {
  var maker = Maker { rng: random.new(u64(rng.below(1 << 60))) }
  var world = World { owners: ["core", "p"], coins: List.filled(24, true) }
  names: List<Text> = ["f.a", "f.b", "f.c", "f.d", "f.e"]
  for name in names {
    steps = [Step.show([Term.word(name)])] + maker.maybe_call(names) + maker.maybe_call(names)
    world.functions.push(Function { owner: "core", name, parameters: [], steps })
    for _ in 0..1 + maker.rng.below(2) {
      kind = if maker.one_in(6) { Kind.before } else { Kind.around }
      hook = bare_hook("p", "p.h{world.hooks.size}", kind, name)
      own = hook.steps + maker.maybe_call(names) + maker.maybe_call(names)
      world.hooks.push(Hook { ..hook, is_nonreentrant: not maker.one_in(8), steps: own })
    }
  }

  world.functions.push(maker.main(world))
  world
}

// Functions whose names begin with one another's, loaded in any order. The hooks leave some of them
// out, skip some for too few parameters, and are shut off on some.
pub fn make_lookalikes(edit rng: random.Rng) -> World {
  var maker = Maker { rng: random.new(u64(rng.below(1 << 60))) }
  var world = World { owners: ["core", "p"] }
  for name in ["f", "f_", "f__", "f_x", "f___x", "f__x", "f__x__y", "fx__y", "x", "x__f", "__f"] {
    if maker.one_in(3) { continue }
    parameters: List<Text> = if maker.one_in(3) { [] } else { ["a"] }
    world.functions.push(Function { owner: "core", name, parameters, steps: [] })
  }

  maker.rng.shuffle(edit world.functions)
  world.functions.push(maker.main(world))
  choices: List<Text> = ["f", "f*", "*f*", "f_*", "*x", "*y", "*__*", "x*"]
  for number in 0..3 {
    world.hooks.push(Hook {
      ..bare_hook("p", "p.h{number}", maker.pick(Kind.all), ""),
      patterns: [maker.pick(choices), maker.pick(choices)],
      exceptions: if maker.one_in(3) { [maker.pick(choices)] } else { [] },
      parameters: if maker.one_in(3) { ["a"] } else { [] },
    })
  }

  world
}

fn Maker.maybe_call(edit self, names: [Text]) -> List<Step> {
  if @one_in(3) { return [] }
  [Step.choose([Arm { term: @word(), steps: @calls(names, 1) }], [])]
}

fn Maker.calls(edit self, names: [Text], count: Size) -> List<Step> {
  List.filled_by(count, _ => Step.run(:call(@pick(names), [])))
}

// Five bare hooks on main, with requests between many pairs of them. The worlds above seldom have a
// cycle of more than two steps, or several hooks that move out together.
pub fn make_tangle(edit rng: random.Rng) -> World {
  var maker = Maker { rng: random.new(u64(rng.below(1 << 60))) }
  var hooks = List<Hook>(), orders = List<Order>()
  kind = maker.pick(Kind.all)
  for number in 0..5 {
    label = "p.h{number}"
    for earlier in hooks {
      if maker.one_in(2) {
        orders.push(Order { left: earlier.label, word: maker.pick(Word.all), right: label })
      }
    }

    hooks.push(bare_hook("p", label, kind, "main"))
  }

  maker.rng.shuffle(edit orders)
  main = Function { owner: "core", name: "main", parameters: [], steps: [] }
  World { owners: ["core", "p"], functions: [main], hooks, orders }
}

// Three plugins with a request between each two, whose hooks are of any kind and only sometimes
// meet. So the requests often go round in a ring where no function's hooks do.
pub fn make_rivals(edit rng: random.Rng) -> World {
  var maker = Maker { rng: random.new(u64(rng.below(1 << 60))) }
  var world = World { owners: ["core"] + plugins }, sides = List<Text>()
  for name in ["f.x", "f.y", "g.x"] {
    world.functions.push(Function { owner: "core", name, parameters: [], steps: [] })
  }

  world.functions.push(maker.main(world))
  words: List<Word> = if maker.one_in(3) { Word.all } else { [:before, :after] }
  for plugin in plugins {
    for number in 0..1 + maker.rng.below(2) {
      pattern = maker.pick(["f.*", "*.x", "*.y", "g.*"])
      world.hooks.push(bare_hook(plugin, "{plugin}.h{number}", maker.pick(Kind.all), pattern))
    }

    side = if maker.one_in(3) { "{plugin}.h0" } else { plugin }
    for left in sides {
      world.orders.push(Order { left, word: maker.pick(words), right: side })
    }

    sides.push(side)
  }

  maker.rng.shuffle(edit world.orders)
  world
}

// Three plugins whose hooks never meet, so that nearly any requests can be kept. Each side names a
// plugin or a hook as it likes, and is often in the other side's plugin.
pub fn make_strangers(edit rng: random.Rng) -> World {
  var maker = Maker { rng: random.new(u64(rng.below(1 << 60))) }
  var world = World { owners: ["core"] + plugins }
  for plugin in plugins {
    for number in 0..maker.rng.below(4) {
      name = "{plugin}_{number}"
      world.hooks.push(bare_hook(plugin, "{plugin}.h{number}", maker.pick(Kind.all), name))

      // The others match nothing, but still have a place in the line-up.
      if not maker.one_in(4) {
        world.functions.push(Function { owner: "core", name, parameters: [], steps: [] })
      }
    }
  }

  world.functions.push(maker.main(world))
  sides = plugins + plugins + world.hooks.map(hook => hook.label)
  words: List<Word> = if maker.one_in(3) { Word.all } else { [:before, :after] }
  for _ in 0..2 + maker.rng.below(5) {
    order = Order { left: maker.pick(sides), word: maker.pick(words), right: maker.pick(sides) }
    if order.left != order.right or maker.one_in(10) { world.orders.push(order) }
  }

  world
}

// Two plugins with one request, whose hooks often meet and are often after hooks.
pub fn make_neighbors(edit rng: random.Rng) -> World {
  var maker = Maker { rng: random.new(u64(rng.below(1 << 60))) }
  var world = World { owners: ["core", "p", "q"] }
  for name in ["f.x", "f.y", "g.x"] {
    world.functions.push(Function { owner: "core", name, parameters: [], steps: [] })
  }

  maker.rng.shuffle(edit world.functions)
  world.functions.push(maker.main(world))
  for plugin in ["p", "q"] {
    for number in 0..1 + maker.rng.below(3) {
      kind = if maker.one_in(3) { Kind.after } else { maker.pick(Kind.all) }
      pattern = maker.pick(["*.*", "f.*", "*.x", "*.y"])
      world.hooks.push(bare_hook(plugin, "{plugin}.h{number}", kind, pattern))
    }
  }

  sides = world.hooks.flat_map(hook => [hook.plugin, hook.label])
  left = maker.pick(sides)
  right = maker.pick(sides.filter(side => side != left))
  world.orders.push(Order { left, word: maker.pick([Word.before, Word.after]), right })
  world
}

fn Maker.one_in(edit self, count: Int) -> Bool { @rng.below(count) == 0 }
fn Maker.pick<T: Copy>(edit self, choices: [T]) -> T { choices[@rng.below(choices.size)] }

fn Maker.shuffled_pool(edit self) -> List<Text> {
  var names = copy pool
  @rng.shuffle(edit names)
  names
}

fn Maker.declare(edit self, owner: Text, edit world: World) {
  is_core = owner == "core"
  for name in pool + extra_globals {
    if (is_core and pool.has(name)) or @one_in(3) { world.globals.push(Global { owner, name }) }
  }

  if is_core or @one_in(3) {
    world.functions.push(Function { owner, name: "whose", parameters: [], steps: [] })
  }

  if is_core and @one_in(3) {
    world.functions.push(Function { owner, name: "p.whose", parameters: [], steps: [] })
  }

  for name in Set.of(targets + extra_functions) {
    if (is_core and targets.has(name)) or @one_in(5) {
      world.functions.push(Function { owner, name, parameters: @shuffled_pool()[..2], steps: [] })
    }
  }
}

fn Maker.orders(edit self, parties: [Text]) -> List<Order> {
  var orders = List<Order>()
  for _ in 0..@rng.below(7) {
    left = @pick(parties)
    right = @pick(parties)

    // One that names a party twice is nearly always a cycle, so few of those are kept.
    if left == right and not @one_in(5) { continue }
    orders.push(Order { left, word: @pick(Word.all), right })
  }

  orders
}

fn sight_of(owner: Str, parameters: [Text], world: World) -> Sight {
  globals = world.globals.filter(global => global.owner == owner or global.owner == "core")
  functions = world.functions.filter(function => {
    (function.owner == owner or function.owner == "core") and function.parameters.size == 2
  })

  Sight {
    globals: globals.map(global => global.name),
    functions: functions.map(function => function.name),
    parameters,
  }
}

// It calls each of the core's functions, and then shows what has become of the core's globals.
fn Maker.main(edit self, world: World) -> Function {
  var steps = List<Step>()
  for function in world.functions {
    if function.owner != "core" { continue }
    steps.push(:show([:call(function.name, function.parameters.map(_ => @word()))]))
  }

  steps.push(:show(sight_of("core", [], world).globals.map(name => Term.variable(name))))
  Function { owner: "core", name: "main", parameters: [], steps }
}

fn Maker.body(edit self, function: Function, world: World) -> List<Step> {
  signature = Term.word("{function.owner}'s {function.name}()")
  if function.parameters.is_empty() { return [:give_back(signature)] }
  var sight = sight_of(function.owner, function.parameters, world)
  var steps: List<Step> = [:show([signature] + variables(function.parameters))]
  steps.append(@steps(edit sight))
  steps + [Step.give_back(@term(sight))]
}

fn Maker.hook(edit self, plugin: Str, number: Int, world: World) -> Hook {
  names = @shuffled_pool()
  kind = @pick(Kind.all)
  label = "{plugin}.h{number}"
  parameters = copy names[..@rng.below(3)]
  result: Text? = if kind is :after and @one_in(2) { names[2] } else { none }
  var sight = Sight { ..sight_of(plugin, parameters, world), hook: kind }
  if result is some(name) { sight.parameters.push(name) }
  @proceeds_left = if kind is :around { @rng.below(4) } else { 0 }

  shown = variables(@shuffled_pool()[..@rng.below(5)])
  var steps: List<Step> = [:show([Term.word(label), :hooked, :call("whose", [])] + shown)]
  steps.append(@steps(edit sight))
  if @proceeds_left > 0 { steps.push(:show([@word(), @call_inward(sight)])) }
  if kind is :around and not @one_in(4) { steps.push(:give_back(@term(sight))) }
  @proceeds_left = 0
  Hook {
    plugin,
    label,
    is_nonreentrant: @one_in(2),
    kind,
    patterns: [@pick(patterns)] + @maybe_patterns(),
    exceptions: @maybe_patterns(),
    parameters,
    result,
    steps,
  }
}

fn Maker.maybe_patterns(edit self) -> List<Text> {
  count = if @one_in(3) { 1 + @rng.below(2) } else { 0 }
  List.filled_by(count, _ => @pick(narrow_patterns))
}

fn variables(names: [Text]) -> List<Term> { names.map(name => Term.variable(name)) }

fn Maker.steps(edit self, edit sight: Sight) -> List<Step> {
  var steps = List<Step>()
  for _ in 0..@rng.below(4) { steps.push(@step(edit sight)) }
  steps
}

fn Maker.step(edit self, edit sight: Sight) -> Step {
  name = if @one_in(2) { @pick(pool) } else { @pick(sight.globals) }
  is_parameter = sight.parameters.has(name)
  match @rng.below(9) {
    0 | 1 if not is_parameter and not sight.locals.has(name) and not name.has('.') => {
      value = @term(sight)
      sight.locals.push(name)
      :declare(name, value)
    }
    2 if not is_parameter => :assign(name, @term(sight))
    3 if @proceeds_left > 0 => :run(@call_inward(sight))
    4 if sight.depth > 0 and sight.hook is none | some(:around) =>
      :give_back(if @one_in(3) { none } else { @term(sight) })
    5 if sight.depth < 2 => :repeat(@arm(sight))
    6 | 7 if sight.depth < 2 => {
      arms = List.filled_by(1 + @rng.below(2), _ => @arm(sight))
      var inner = Sight { ..sight, depth: sight.depth + 1 }
      :choose(arms, @steps(edit inner))
    }
    else => :show([@word(), @term(sight)])
  }
}

fn Maker.arm(edit self, sight: Sight) -> Arm {
  var inner = Sight { ..sight, depth: sight.depth + 1, may_call: true }
  Arm { term: @term(sight), steps: @steps(edit inner) }
}

fn Maker.word(edit self) -> Term {
  @words += 1
  :word("w{@words}")
}

fn Maker.term(edit self, sight: Sight) -> Term {
  match @rng.below(12) {
    0 | 1 => @word()
    2 if sight.hook is not none => :hooked
    3 | 4 if @proceeds_left > 0 => @call_inward(sight)
    5 => :same(@term(sight), @term(sight))
    6 => :minus_length(@term(sight))
    7 | 8 if sight.may_call => :call(@pick(sight.functions), [@term(sight), @word()])
    else => :variable(@pick(sight.globals))
  }
}

fn Maker.call_inward(edit self, sight: Sight) -> Term {
  @proceeds_left -= 1
  :proceed(sight.parameters.map(_ => @term(sight)))
}
