// What holds of a whole woven program.
import ../linker { Linked }
import ../problem { Problem }
import ../sorting { has_no_repeats }
import ../syntax { Function, Source }
import ../woven { Definition }
import ./linking { credit_for }
import ./meanings { is_builtin }
import ./nesting { calls, is_wrapped, name_of }
import ./orders { obeys }
import ./patterns { are_all_on, is_flagged, is_on }

// The program has the function's layers one after another, nested as they should be.
pub spec fn has_woven(
  program: [Definition],
  function: Function,
  source: Source,
  linked: Linked,
) -> Bool {
  any start in 0..program.size {
    any nesting: List<Size> {
      is_woven_at(start, nesting, program, function, source, linked)
    }
  }
}

pub spec fn is_woven_at(
  start: Int,
  nesting: [Size],
  program: [Definition],
  function: Function,
  source: Source,
  linked: Linked,
) -> Bool {
  end = start + nesting.size + 1
  0 <= start
    and end <= program.size
    and are_layers(program[start..end], nesting, function, source, linked)
}

pub spec fn are_layers(
  layers: [Definition],
  nesting: [Size],
  function: Function,
  source: Source,
  linked: Linked,
) -> Bool {
  is_wrapped(layers, function, credit_for(source), nesting, linked.hooks)
    and (every inner in layers[1..] { is_made_up(name_of(inner), linked) })
    and if source.plugin is none {
      is_nested_right(nesting, function, linked)
    } else {
      nesting.is_empty()
    }
}

// It has each hook that matches the function once, and obeys every request in every file.
pub spec fn is_nested_right(nesting: [Size], function: Function, linked: Linked) -> Bool {
  are_all_on(nesting, linked.hooks, function)
    and has_no_repeats(nesting)
    and every source in linked.sources {
      every order in source.orders { obeys(nesting, linked.hooks, order) }
    }
}

// No source defines it or calls it.
pub spec fn is_made_up(name: Text, linked: Linked) -> Bool {
  not linked.names.taken.has(name) and not is_builtin(name)
}

pub spec fn has_distinct_functions(program: [Definition]) -> Bool {
  every j, later in program {
    every i in 0..j {
      if later.content is :function(_) and program[i].content is :function(_) {
        name_of(program[i]) != name_of(later)
      }
    }
  }
}

// Only the layer just outside it calls an inner layer. So nothing that's inside a hook runs unless
// that hook calls inward, and nobody gets round a hook that declines.
pub spec fn has_one_way_in(program: [Definition], linked: Linked) -> Bool {
  every j, inner in program {
    every i, caller in program {
      if inner.content is :function(_)
          and is_made_up(name_of(inner), linked)
          and calls(caller, name_of(inner)) {
        i == j - 1
      }
    }
  }
}

pub spec fn has_globals(program: [Definition], source: Source) -> Bool {
  every global in source.globals {
    any definition in program {
      definition.credit == credit_for(source)
        and definition.content is :global(same)
        and same == global
    }
  }
}

// A hook on none of the core's functions has a warning at its line.
pub spec fn flags_strays(warnings: [Problem], linked: Linked) -> Bool {
  every each in linked.hooks {
    is_flagged(each, warnings) or any source in linked.sources {
      source.plugin is none and any function in source.functions { is_on(each.hook, function) }
    }
  }
}
