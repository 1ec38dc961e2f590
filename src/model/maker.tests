// Builds up a world from random parts. The names that it picks clash on purpose.
import random
import ./code { Arm, Step, Term }
import ./model { Function, Global, Hook, Kind, Order, Word, World, bare_hook }

// Everyone draws on these few names, which include ones that the weaver would like to use.
const pool: List<Text> = ["a", "b", "a_2", "result"]
pub const targets: List<Text> = ["f.x", "f.y"]
const patterns: List<Text> = ["f.x", "f.*", "f.*", "f.*", "*y", "*.*", "g*"]
const narrow_patterns: List<Text> = ["f.x", "f.y", "f.x_*", "*x", "*.whose", "g"]

// Anyone may also define these, which a plugin's definitions or a layer would like to be called.
const extra_globals: List<Text> = ["p.a", "p.a_2", "q.result", "f.b", "x", "p.h0__busy", "h0__busy"]

const extra_functions: List<Text> = [
  "x", "x__original", "f.x", "f.x_2", "f.x__original", "f.x__original_2", "f.x__p__h0",
  "f.y__q__h0", "p.x", "a", "f.x__p__h0__body", "f.x__p__h0__proceed",
]

pub type Maker { pub rng: random.Rng, pub world: World, words: Int = 0, proceeds_left: Int = 0 }

// What the code at one point may use.
data Sight {
  globals: List<Text>,
  functions: List<Text>,
  parameters: List<Text>,
  locals: List<Text> = [],
  hook: Kind? = none,
  depth: Int = 0,
  may_call: Bool = false,  // Only an arm may, so recursion ends when the coins do.
}

// The world starts with the core and these plugins, all empty.
pub fn Maker.new(edit rng: random.Rng, plugins: [Text]) -> Maker {
  Maker { rng: random.new(u64(rng.below(1 << 60))), world: World { owners: ["core"] + plugins } }
}

pub fn Maker.add_function(
  edit self,
  name: Str,
  steps: [Step] = [],
  parameters: [Text] = [],
  owner: Str = "core",
) {
  @world.functions.push(Function { owner, name, parameters, steps })
}

// It calls each of the core's functions, and then shows what has become of the core's globals.
pub fn Maker.add_main(edit self) {
  var steps = List<Step>()
  for function in @world.targets() {
    steps.push(:show([:call(function.name, function.parameters.map(_ => @word()))]))
  }

  steps.push(:show(variables(sight_of("core", [], @world).globals)))
  @add_function("main", steps)
}

// It prints its label, and then takes the steps. A plugin's hooks are called h0, h1 and so on.
pub fn Maker.add_hook(
  edit self,
  plugin: Str,
  kind: Kind,
  pattern: Str,
  steps: [Step] = [],
  is_nonreentrant: Bool = false,
) {
  number = @world.hooks.count(hook => hook.plugin == plugin)
  hook = bare_hook(plugin, "{plugin}.h{number}", kind, pattern)
  @world.hooks.push(Hook { ..hook, is_nonreentrant, steps: hook.steps + steps })
}

pub fn Maker.labels(self) -> List<Text> { @world.hooks.map(hook => hook.label) }

// A coin guards the call.
pub fn Maker.maybe_call(edit self, names: [Text]) -> List<Step> {
  if @one_in(3) { return [] }
  [Step.choose([Arm { term: @word(), steps: @calls(names, 1) }], [])]
}

pub fn Maker.calls(edit self, names: [Text], count: Size) -> List<Step> {
  List.filled_by(count, _ => Step.run(:call(@pick(names), [])))
}

pub fn Maker.one_in(edit self, count: Int) -> Bool { @rng.below(count) == 0 }
pub fn Maker.pick<T: Copy>(edit self, choices: [T]) -> T { choices[@rng.below(choices.size)] }

fn Maker.shuffled_pool(edit self) -> List<Text> {
  var names = copy pool
  @rng.shuffle(edit names)
  names
}

// Gives the owner some globals and functions, whose bodies are still empty.
pub fn Maker.declare(edit self, owner: Text) {
  is_core = owner == "core"
  for name in pool + extra_globals {
    if (is_core and pool.has(name)) or @one_in(3) { @world.globals.push(Global { owner, name }) }
  }

  if is_core or @one_in(3) { @add_function("whose", owner: owner) }

  if is_core and @one_in(3) { @add_function("p.whose") }

  for name in Set.of(targets + extra_functions) {
    if (is_core and targets.has(name)) or @one_in(5) {
      @add_function(name, parameters: @shuffled_pool()[..2], owner: owner)
    }
  }
}

pub fn Maker.orders(edit self, parties: [Text]) -> List<Order> {
  var orders = List<Order>()
  for _ in 0..@rng.below(7) {
    left = @pick(parties)
    right = @pick(parties)

    // One that names a party twice is nearly always a cycle, so few of those are kept.
    if left == right and not @one_in(5) { continue }
    orders.push(Order { left, word: @pick(Word.all), right })
  }

  orders
}

fn sight_of(owner: Str, parameters: [Text], world: World) -> Sight {
  globals = world.globals.filter(global => global.owner == owner or global.owner == "core")
  functions = world.functions.filter(function => {
    (function.owner == owner or function.owner == "core") and function.parameters.size == 2
  })

  Sight {
    globals: globals.map(global => global.name),
    functions: functions.map(function => function.name),
    parameters,
  }
}

pub fn Maker.body(edit self, function: Function) -> List<Step> {
  signature = Term.word("{function.owner}'s {function.name}()")
  if function.parameters.is_empty() { return [:give_back(signature)] }
  var sight = sight_of(function.owner, function.parameters, @world)
  var steps: List<Step> = [:show([signature] + variables(function.parameters))]
  steps.append(@steps(edit sight))
  steps + [Step.give_back(@term(sight))]
}

pub fn Maker.hook(edit self, plugin: Str, number: Int) -> Hook {
  names = @shuffled_pool()
  kind = @pick(Kind.all)
  label = "{plugin}.h{number}"
  parameters = copy names[..@rng.below(3)]
  result: Text? = if kind is :after and @one_in(2) { names[2] } else { none }
  var sight = Sight { ..sight_of(plugin, parameters, @world), hook: kind }
  if result is some(name) { sight.parameters.push(name) }
  @proceeds_left = if kind is :around { @rng.below(4) } else { 0 }

  shown = variables(@shuffled_pool()[..@rng.below(5)])
  var steps: List<Step> = [:show([Term.word(label), :hooked, :call("whose", [])] + shown)]
  steps.append(@steps(edit sight))
  if @proceeds_left > 0 { steps.push(:show([@word(), @call_inward(sight)])) }
  if kind is :around and not @one_in(4) { steps.push(:give_back(@term(sight))) }
  @proceeds_left = 0
  Hook {
    plugin,
    label,
    is_nonreentrant: @one_in(2),
    kind,
    patterns: [@pick(patterns)] + @maybe_patterns(),
    exceptions: @maybe_patterns(),
    parameters,
    result,
    steps,
  }
}

fn Maker.maybe_patterns(edit self) -> List<Text> {
  count = if @one_in(3) { 1 + @rng.below(2) } else { 0 }
  List.filled_by(count, _ => @pick(narrow_patterns))
}

fn variables(names: [Text]) -> List<Term> { names.map(name => Term.variable(name)) }

fn Maker.steps(edit self, edit sight: Sight) -> List<Step> {
  var steps = List<Step>()
  for _ in 0..@rng.below(4) { steps.push(@step(edit sight)) }
  steps
}

fn Maker.step(edit self, edit sight: Sight) -> Step {
  name = if @one_in(2) { @pick(pool) } else { @pick(sight.globals) }
  is_parameter = sight.parameters.has(name)
  match @rng.below(9) {
    0 | 1 if not is_parameter and not sight.locals.has(name) and not name.has('.') => {
      value = @term(sight)
      sight.locals.push(name)
      :declare(name, value)
    }
    2 if not is_parameter => :assign(name, @term(sight))
    3 if @proceeds_left > 0 => :run(@call_inward(sight))
    4 if sight.depth > 0 and sight.hook is none | some(:around) =>
      :give_back(if @one_in(3) { none } else { @term(sight) })
    5 if sight.depth < 2 => :repeat(@arm(sight))
    6 | 7 if sight.depth < 2 => {
      arms = List.filled_by(1 + @rng.below(2), _ => @arm(sight))
      var inner = Sight { ..sight, depth: sight.depth + 1 }
      :choose(arms, @steps(edit inner))
    }
    else => :show([@word(), @term(sight)])
  }
}

fn Maker.arm(edit self, sight: Sight) -> Arm {
  var inner = Sight { ..sight, depth: sight.depth + 1, may_call: true }
  Arm { term: @term(sight), steps: @steps(edit inner) }
}

fn Maker.word(edit self) -> Term {
  @words += 1
  :word("w{@words}")
}

fn Maker.term(edit self, sight: Sight) -> Term {
  match @rng.below(12) {
    0 | 1 => @word()
    2 if sight.hook is not none => :hooked
    3 | 4 if @proceeds_left > 0 => @call_inward(sight)
    5 => :same(@term(sight), @term(sight))
    6 => :minus_length(@term(sight))
    7 | 8 if sight.may_call => :call(@pick(sight.functions), [@term(sight), @word()])
    else => :variable(@pick(sight.globals))
  }
}

fn Maker.call_inward(edit self, sight: Sight) -> Term {
  @proceeds_left -= 1
  :proceed(sight.parameters.map(_ => @term(sight)))
}
