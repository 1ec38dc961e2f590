// Plans which layers a function is woven into, and names them.
import ./linker { LinkedHook }
import ./names { Names }
import ./rules/nesting { stages_of }

// Most hooks are whole in one layer. But an around hook can return from anywhere, and proceed in
// the middle of an expression, so if it's nonreentrant, its flag is kept by a layer on each side:
// it has a gate, a body and a proceed. Where it shuts off the rest, it has just a latch and a body.
//
// `suffix` ends the layer's name.
pub table Role | suffix: Str {
  whole        | ""           // runs the hook's code, and keeps any flag itself
  gate         | ""           // lets a call through if the hook is busy, or else sets the flag
  latch        | ""           // sets the flag, and has nothing inside to let a call through to
  body         | "__body"     // runs the hook's code, and leaves the flag to the others
  proceed      | "__proceed"  // clears the flag for the call inward
}

// What one layer does, and for whom. `hook` is a position among the hooks.
pub data Stage { hook: Size, role: Role }

// Returns them from the outside in. The hooks inside the one at the depth `cutoff` get none.
pub fn plan(nesting: [Size], cutoff: Size?, hooks: [LinkedHook]) -> List<Stage> {
  claim result == stages_of(nesting, cutoff, hooks)

  var stages = List<Stage>()
  for id in nesting[..(cutoff else nesting.size)] {
    if hooks[id].hook.is_nonreentrant and hooks[id].hook.kind is :around {
      stages.push(Stage { hook: id, role: :gate })
      stages.push(Stage { hook: id, role: :body })

      // A replacing hook that calls can pass through gets this too, though its body never calls it.
      // It's a part of the output as it stands, and a gate counts on it to find the layer beyond.
      stages.push(Stage { hook: id, role: :proceed })
    } else {
      stages.push(Stage { hook: id, role: :whole })
    }
  }

  if cutoff is some(depth) {
    last = nesting[depth]
    if hooks[last].hook.is_nonreentrant {
      stages.push(Stage { hook: last, role: :latch })
      stages.push(Stage { hook: last, role: :body })
    } else {
      stages.push(Stage { hook: last, role: :whole })
    }
  }

  stages
}

// Returns a name for each stage, and then one for the original if that's woven.
pub fn name_layers(
  target: Text,
  stages: [Stage],
  has_original: Bool,
  hooks: [LinkedHook],
  edit names: Names,
) -> List<Text> {
  require has_original or not stages.is_empty()
  claim result.size == stages.size + Int(has_original)
    and result[0] == target
    and are_fresh(result, old names, names)

  var chain: List<Text> = [target]
  for depth in 1..stages.size + Int(has_original) {
    chain.push(names.fresh(match stages.get(depth) {
      some(next) => {
        linked = hooks[next.hook]
        "{target}__{linked.credit.owner}__{linked.hook.name.text}{next.role.suffix}"
      }
      none => "{target}__original"
    }))
  }

  chain
}

// Each name but the first is new, and has a `_`.
pub spec fn are_fresh(chain: [Text], before: Names, after: Names) -> Bool {
  (every name in before.taken { after.taken.has(name) }) and every j in 1..chain.size {
    chain[j].has('_')
      and after.taken.has(chain[j])
      and not before.taken.has(chain[j])
      and every i in 1..j { chain[i] != chain[j] }
  }
}
