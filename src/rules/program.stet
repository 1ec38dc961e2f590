// What holds of a whole woven program.
import ../linker { Linked }
import ../sorting { has_no_repeats }
import ../syntax { Function, Source }
import ../woven { Credit, Definition }
import ./meanings { is_builtin }
import ./nesting { calls, is_wrapped, name_of }
import ./orders { obeys }
import ./patterns { are_all_on }

// The program has the function's layers one after another, nested as they should be.
pub spec fn has_woven(
  program: [Definition],
  function: Function,
  source: Source,
  linked: Linked,
) -> Bool {
  any start in 0..program.size {
    any nesting: List<Size> {
      is_woven_at(start, nesting, program, function, source, linked)
    }
  }
}

pub spec fn is_woven_at(
  start: Int,
  nesting: [Size],
  program: [Definition],
  function: Function,
  source: Source,
  linked: Linked,
) -> Bool {
  end = start + nesting.size + 1
  0 <= start
    and end <= program.size
    and are_layers(program[start..end], nesting, function, source, linked)
}

pub spec fn are_layers(
  layers: [Definition],
  nesting: [Size],
  function: Function,
  source: Source,
  linked: Linked,
) -> Bool {
  is_wrapped(layers, function, credit_for(source), nesting, linked.hooks)
    and (every inner in layers[1..] { is_made_up(name_of(inner), linked) })
    and if source.plugin is none {
      is_nested_right(nesting, function, linked)
    } else {
      nesting.is_empty()
    }
}

pub spec fn credit_for(source: Source) -> Credit {
  Credit { owner: if source.plugin is some(name) { name.text } else { "core" }, file: source.file }
}

// It has each hook that matches the function once, and obeys every request in every file.
pub spec fn is_nested_right(nesting: [Size], function: Function, linked: Linked) -> Bool {
  are_all_on(nesting, linked.hooks, function)
    and has_no_repeats(nesting)
    and every source in linked.sources {
      every order in source.orders { obeys(nesting, linked.hooks, order) }
    }
}

// No source defines it or calls it.
pub spec fn is_made_up(name: Text, linked: Linked) -> Bool {
  not linked.names.taken.has(name) and not is_builtin(name)
}

pub spec fn has_distinct_functions(program: [Definition]) -> Bool {
  every j, later in program {
    every i in 0..j {
      if later.content is :function(_) and program[i].content is :function(_) {
        name_of(program[i]) != name_of(later)
      }
    }
  }
}

// Only the layer just outside it calls an inner layer. So nothing that's inside a hook runs unless
// that hook calls inward, and nobody gets round a hook that declines.
pub spec fn has_one_way_in(program: [Definition], linked: Linked) -> Bool {
  every j, inner in program {
    every i, caller in program {
      if inner.content is :function(_)
          and is_made_up(name_of(inner), linked)
          and calls(caller, name_of(inner)) {
        i == j - 1
      }
    }
  }
}
