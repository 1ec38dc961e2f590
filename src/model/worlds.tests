// Makes random worlds. The first sort has some of everything. Each of the others is made to try one
// rule, in a way that the first seldom would.
import random
import ./code { Step, Term }
import ./maker { Maker, targets }
import ./model { Kind, Order, Word, World }

// The last plugin's `x` would be woven as `f.x`, and its `x__original` as a layer of that.
const plugins: List<Text> = ["p", "q", "f"]

// Hooks and functions that branch, loop, decline and call one another, and whose names clash.
pub fn make_world(edit rng: random.Rng) -> World {
  var maker = Maker(edit rng, plugins)
  maker.rng.shuffle(edit maker.world.owners)
  for owner in copy maker.world.owners { maker.declare(owner) }

  // The bodies come once every name is known, so that any of them may call any other.
  for at, function in copy maker.world.functions {
    maker.world.functions[at].steps = maker.body(function)
  }

  for plugin in maker.world.owners.filter(owner => owner != "core") {
    for number in 0..maker.rng.below(3) { maker.world.hooks.push(maker.hook(plugin, number)) }
  }

  maker.add_main()
  maker.world.orders = maker.orders(plugins + maker.labels())
  maker.world.coins = List.filled_by(24, _ => not maker.one_in(3))
  maker.world
}

// A world with no requests, whose nonreentrant hooks call a function that's likely to have them.
// Some do that with no coin to stop them, and some among a `proceed`'s arguments.
pub fn make_calls_while_busy(edit rng: random.Rng) -> World {
  var world = World { ..make_world(edit rng), orders: [] }
  var maker = Maker(edit rng, [])
  for edit hook in world.hooks {
    if not hook.is_nonreentrant { continue }
    echo = Term.call(maker.pick(targets), [Term.hooked, Term.word("{hook.label}'s echo")])
    is_in_proceed = hook.kind is :around and maker.one_in(2)
    term: Term = if is_in_proceed { :proceed(hook.parameters.map(_ => echo)) } else { echo }
    hook.steps.insert(1 + maker.rng.below(hook.steps.size), :show([term]))
  }

  world
}

// Functions and hooks that each call one or two others, so that routes are sparse and often long.
// The plugins' functions hide some of the core's. Nothing is run, since main calls none of them.
pub fn make_long_routes(edit rng: random.Rng) -> World {
  var maker = Maker(edit rng, ["p", "q"])
  names: List<Text> = ["a", "b", "c", "d", "e", "h0", "p.a", "p.h0"]
  for owner in copy maker.world.owners {
    for name in names {
      if owner != "core" and not maker.one_in(4) { continue }
      maker.add_function(name, maker.calls(names, maker.rng.below(2)), owner: owner)
    }
  }

  for plugin in ["p", "q"] {
    for _ in 0..3 {
      kind = maker.pick(Kind.all)
      pattern = maker.pick(names)
      steps = maker.calls(names, 1 + maker.rng.below(2))
      maker.add_hook(plugin, kind, pattern, steps, is_nonreentrant: maker.one_in(6))
    }
  }

  maker.add_function("main")
  maker.world
}

// Many replacing hooks, most of them nonreentrant, with few calls among them. So a busy one is
// passed through on some of its functions and not on others. A coin guards each call but main's.
pub fn make_replacing_hooks(edit rng: random.Rng) -> World {
  var maker = Maker(edit rng, ["p"])
  names: List<Text> = ["f.x", "f.y", "g.x", "g.y"]
  for name in names {
    maker.add_function(name, [Step.show([Term.word(name)])] + maker.maybe_call(names))
  }

  for _ in 0..4 {
    kind = if maker.one_in(3) { maker.pick(Kind.all) } else { Kind.around }
    pattern = maker.pick(names + ["f.*", "*.x"])
    steps = maker.maybe_call(names)
    maker.add_hook("p", kind, pattern, steps, is_nonreentrant: not maker.one_in(4))
  }

  maker.add_main()
  World { ..maker.world, coins: List.filled(24, true) }
}

// Each function has one or two hooks of its own, nearly all of them nonreentrant and replacing. So
// one's way back often goes through what another may shut off.
pub fn make_dependent_ways_back(edit rng: random.Rng) -> World {
  var maker = Maker(edit rng, ["p"])
  names: List<Text> = ["f.a", "f.b", "f.c", "f.d", "f.e"]
  for name in names {
    steps = [Step.show([Term.word(name)])] + maker.maybe_call(names) + maker.maybe_call(names)
    maker.add_function(name, steps)
    for _ in 0..1 + maker.rng.below(2) {
      kind = if maker.one_in(6) { Kind.before } else { Kind.around }
      calls = maker.maybe_call(names) + maker.maybe_call(names)
      maker.add_hook("p", kind, name, calls, is_nonreentrant: not maker.one_in(8))
    }
  }

  maker.add_main()
  World { ..maker.world, coins: List.filled(24, true) }
}

// Functions whose names begin with one another's, loaded in any order. The hooks leave some of them
// out, skip some for too few parameters, and are shut off on some.
pub fn make_lookalike_layers(edit rng: random.Rng) -> World {
  var maker = Maker(edit rng, ["p"])
  for name in ["f", "f_", "f__", "f_x", "f___x", "f__x", "f__x__y", "fx__y", "x", "x__f", "__f"] {
    if maker.one_in(3) { continue }
    parameters: List<Text> = if maker.one_in(3) { [] } else { ["a"] }
    maker.add_function(name, parameters: parameters)
  }

  maker.rng.shuffle(edit maker.world.functions)
  maker.add_main()
  choices: List<Text> = ["f", "f*", "*f*", "f_*", "*x", "*y", "*__*", "x*"]
  for at in 0..3 {
    maker.add_hook("p", maker.pick(Kind.all), maker.pick(choices))
    maker.world.hooks[at].patterns.push(maker.pick(choices))
    if maker.one_in(3) { maker.world.hooks[at].exceptions = [maker.pick(choices)] }
    if maker.one_in(3) { maker.world.hooks[at].parameters = ["a"] }
  }

  maker.world
}

// Five bare hooks on main, with requests between many pairs of them. So a cycle often has more than
// two steps, and several hooks often move out together.
pub fn make_dense_requests(edit rng: random.Rng) -> World {
  var maker = Maker(edit rng, ["p"])
  maker.add_function("main")
  kind = maker.pick(Kind.all)
  for number in 0..5 {
    for left in maker.labels() {
      if maker.one_in(2) {
        maker.world.orders.push(Order { left, word: maker.pick(Word.all), right: "p.h{number}" })
      }
    }

    maker.add_hook("p", kind, "main")
  }

  maker.rng.shuffle(edit maker.world.orders)
  maker.world
}

// Three plugins with a request between each two, whose hooks are of any kind and only sometimes
// meet. So the requests often go round in a ring where no function's hooks do.
pub fn make_rings_across_functions(edit rng: random.Rng) -> World {
  var maker = Maker(edit rng, plugins), sides = List<Text>()
  for name in ["f.x", "f.y", "g.x"] { maker.add_function(name) }
  maker.add_main()
  words: List<Word> = if maker.one_in(3) { Word.all } else { [:before, :after] }
  for plugin in plugins {
    for _ in 0..1 + maker.rng.below(2) {
      pattern = maker.pick(["f.*", "*.x", "*.y", "g.*"])
      maker.add_hook(plugin, maker.pick(Kind.all), pattern)
    }

    side = if maker.one_in(3) { "{plugin}.h0" } else { plugin }
    for left in sides {
      maker.world.orders.push(Order { left, word: maker.pick(words), right: side })
    }

    sides.push(side)
  }

  maker.rng.shuffle(edit maker.world.orders)
  maker.world
}

// Three plugins whose hooks never meet, so that nearly any requests can be kept. Each side names a
// plugin or a hook as it likes, and is often in the other side's plugin.
pub fn make_rings_with_mixed_sides(edit rng: random.Rng) -> World {
  var maker = Maker(edit rng, plugins)
  for plugin in plugins {
    for number in 0..maker.rng.below(4) {
      name = "{plugin}_{number}"
      maker.add_hook(plugin, maker.pick(Kind.all), name)

      // The others match nothing, but still have a place in the line-up.
      if not maker.one_in(4) { maker.add_function(name) }
    }
  }

  maker.add_main()
  sides = plugins + plugins + maker.labels()
  words: List<Word> = if maker.one_in(3) { Word.all } else { [:before, :after] }
  for _ in 0..2 + maker.rng.below(5) {
    order = Order { left: maker.pick(sides), word: maker.pick(words), right: maker.pick(sides) }
    if order.left != order.right or maker.one_in(10) { maker.world.orders.push(order) }
  }

  maker.world
}

// Two plugins with one request, whose hooks often meet and are often after hooks.
pub fn make_late_starts(edit rng: random.Rng) -> World {
  var maker = Maker(edit rng, ["p", "q"])
  for name in ["f.x", "f.y", "g.x"] { maker.add_function(name) }
  maker.rng.shuffle(edit maker.world.functions)
  maker.add_main()
  for plugin in ["p", "q"] {
    for _ in 0..1 + maker.rng.below(3) {
      kind = if maker.one_in(3) { Kind.after } else { maker.pick(Kind.all) }
      maker.add_hook(plugin, kind, maker.pick(["*.*", "f.*", "*.x", "*.y"]))
    }
  }

  sides = maker.world.hooks.flat_map(hook => [hook.plugin, hook.label])
  left = maker.pick(sides)
  right = maker.pick(sides.filter(side => side != left))
  maker.world.orders.push(Order { left, word: maker.pick([Word.before, Word.after]), right })
  maker.world
}
