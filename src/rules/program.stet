// What holds of a whole woven program.
import ../linker { Linked, LinkedHook }
import ../problem { Problem }
import ../sorting { has_no_repeats }
import ../syntax { Function, Source }
import ../woven { Definition }
import ./linking { credit_for }
import ./meanings { is_builtin }
import ./nesting { calls, is_gate, is_wrapped, name_of, stages_of }
import ./orders { obeys }
import ./patterns { are_all_on, is_flagged, is_on }
import ./replacing { is_outline, may_cut_off, outline_size }

// The program has the function's outline and then its layers, nested as they should be. The two
// agree on what's shut off.
pub spec fn has_woven(
  program: [Definition],
  function: Function,
  source: Source,
  linked: Linked,
) -> Bool {
  any start in 0..program.size {
    any nesting: List<Size>, cutoff: Size? {
      is_woven_at(start, nesting, cutoff, program, function, source, linked)
    }
  }
}

pub spec fn is_woven_at(
  start: Int,
  nesting: [Size],
  cutoff: Size?,
  program: [Definition],
  function: Function,
  source: Source,
  linked: Linked,
) -> Bool {
  end = start + stages_of(nesting, cutoff, linked.hooks).size + Int(cutoff is none)
  outline_size(nesting) <= start
    and end <= program.size
    and is_outline(program[start - outline_size(nesting)..start], nesting, cutoff, linked.hooks)
    and are_layers(program[start..end], nesting, cutoff, function, source, linked)
}

pub spec fn are_layers(
  layers: [Definition],
  nesting: [Size],
  cutoff: Size?,
  function: Function,
  source: Source,
  linked: Linked,
) -> Bool {
  is_wrapped(layers, function, credit_for(source), nesting, cutoff, linked.hooks)
    and may_cut_off(cutoff, nesting, linked.hooks)
    and (every inner in layers[1..] { is_made_up(name_of(inner), linked) })
    and if source.plugin is none {
      is_nested_right(nesting, function, linked)
    } else {
      nesting.is_empty()
    }
}

// It has each hook that matches the function once, and obeys every request in every file.
pub spec fn is_nested_right(nesting: [Size], function: Function, linked: Linked) -> Bool {
  are_all_on(nesting, linked.hooks, function)
    and has_no_repeats(nesting)
    and every source in linked.sources {
      every order in source.orders { obeys(nesting, linked.hooks, order) }
    }
}

// No source defines it or calls it.
pub spec fn is_made_up(name: Text, linked: Linked) -> Bool {
  not linked.names.taken.has(name) and not is_builtin(name)
}

pub spec fn has_distinct_functions(program: [Definition]) -> Bool {
  every j, later in program {
    every i in 0..j {
      if later.content is :function(_) and program[i].content is :function(_) {
        name_of(program[i]) != name_of(later)
      }
    }
  }
}

// Only the layer just outside it calls an inner layer. So nothing that's inside a hook runs unless
// that hook calls inward, and nobody gets round a hook that declines. The one other way in is from
// a nonreentrant around hook's gate, past its own two layers, while it's busy.
pub spec fn has_one_way_in(program: [Definition], linked: Linked) -> Bool {
  every j, inner in program {
    every i, caller in program {
      if inner.content is :function(_)
          and is_made_up(name_of(inner), linked)
          and calls(caller, name_of(inner)) {
        i == j - 1
          or (i == j - 3 and lets_through(caller, name_of(program[i + 1]), name_of(inner), linked))
      }
    }
  }
}

// Nothing calls a layer that was left out.
pub spec fn has_no_loose_end(program: [Definition], linked: Linked) -> Bool {
  every caller in program {
    every name: Text {
      if calls(caller, name) and is_made_up(name, linked) {
        any callee in program { callee.content is :function(_) and name_of(callee) == name }
      }
    }
  }
}

pub spec fn lets_through(caller: Definition, hook_body: Text, inner: Text, linked: Linked) -> Bool {
  caller.content is :function(layer)
    and any each in linked.hooks { is_gate(layer, each, hook_body, inner) }
}

pub spec fn has_globals(program: [Definition], source: Source) -> Bool {
  every global in source.globals {
    any definition in program {
      definition.credit == credit_for(source)
        and definition.content is :global(same)
        and same == global
    }
  }
}

pub spec fn declares_flags(program: [Definition], hooks: [LinkedHook]) -> Bool {
  every linked in hooks {
    if linked.flag is some(flag) {
      any definition in program {
        definition.credit == linked.credit
          and definition.content is :global(global)
          and global.name.text == flag
          and global.name.line == linked.hook.name.line
          and global.initial is :truth(false)
      }
    }
  }
}

// A hook on none of the core's functions has a warning at its line.
pub spec fn flags_strays(warnings: [Problem], linked: Linked) -> Bool {
  every each in linked.hooks {
    is_flagged(each, warnings) or any source in linked.sources {
      source.plugin is none and any function in source.functions { is_on(each.hook, function) }
    }
  }
}
