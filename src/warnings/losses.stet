// Warns of each hook that's shut off somewhere.
import ../linker { LinkedHook }
import ../matching { ids_in }
import ../problem { Problem }
import ../replacers { Cutoffs, Nestings }
import ../rules/replacing { is_shut_off }
import ./tally { Tally }

// A function on which a hook is shut off, and the id of the hook that does it there.
data Loss { function: Str, replacer: Size }

spec fn is_lost_on(function: Text, id: Size, nestings: Nestings, cutoffs: Cutoffs) -> Bool {
  any depth, each in ids_in(nestings, function) {
    each == id and is_shut_off(depth, cutoffs.get(function))
  }
}

spec fn is_lost(id: Size, nestings: Nestings, cutoffs: Cutoffs) -> Bool {
  any function, _ in cutoffs { is_lost_on(function, id, nestings, cutoffs) }
}

// Each gets one warning, in the order they were loaded.
pub fn flag(
  hooks: [LinkedHook],
  nestings: Nestings,
  cutoffs: Cutoffs,
  edit warnings: List<Problem>,
) {
  spec lost = range_list(0, hooks.size).filter(id => is_lost(id, nestings, cutoffs))
  claim (old warnings).is_prefix_of(warnings)
  claim warnings.size == (old warnings).size + lost.size and every at, id in lost {
    warning = warnings[(old warnings).size + at]
    warning.file == hooks[id].credit.file and warning.line == hooks[id].hook.name.line
  }

  losses = tally_losses(hooks.size, nestings, cutoffs)
  for id, linked in hooks {
    loss = losses[id].first else continue
    var message = "{hooks[loss.replacer].label()} doesn't proceed, "
    message.add("so the hook {linked.label()} never runs on {loss.function}{losses[id].and_more()}")
    warnings.push(linked.warning(message))
  }
}

// Returns a tally for each of `count` hooks.
fn tally_losses(count: Size, nestings: Nestings, cutoffs: Cutoffs) -> List<Tally<Loss>> {
  claim result.size == count
    and every id, own in result { (own.first is not none) == is_lost(id, nestings, cutoffs) }

  var losses = List.filled(count, Tally.new<Loss>())
  for function, cutoff in cutoffs {
    invariant losses.size == count and every id, own in losses {
      (own.first is not none) == any done, _ in cutoffs {
        not _rest.has(done) and is_lost_on(done, id, nestings, cutoffs)
      }
    }

    add_losses(edit losses, function, nestings[function], cutoff)
  }

  losses
}

fn add_losses(edit losses: [Tally<Loss>], function: Str, nesting: [Size], cutoff: Size) {
  from function

  claim every id, own in losses {
    (own.first is not none)
      == ((old losses)[id].first is not none
        or any depth, each in nesting { each == id and is_shut_off(depth, cutoff) })
  }

  for id in nesting[cutoff + 1..] { losses[id].add(Loss { function, replacer: nesting[cutoff] }) }
}
