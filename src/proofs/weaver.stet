// What holds as the program is put together.
part of weaver

spec fn has_name_at(at: Int, name: Text, program: [Definition]) -> Bool {
  0 <= at < program.size and program[at].content is :function(_) and name_of(program[at]) == name
}

spec fn may_call(at: Int, name: Text, program: [Definition], linked: Linked) -> Bool {
  has_name_at(at + 1, name, program)
    or (at >= 0
      and has_name_at(at + 3, name, program)
      and lets_through(program[at], name_of(program[at + 1]), name, linked))
}

// A made-up name is only called by the definition before the one that has it, or by a gate.
spec fn calls_only_next(program: [Definition], linked: Linked) -> Bool {
  every at, caller in program {
    every name: Text {
      if calls(caller, name) and is_made_up(name, linked) { may_call(at, name, program, linked) }
    }
  }
}

spec fn is_ready(requests: Requests, matches: Matches, linked: Linked) -> Bool {
  identical(requests.hooks, linked.hooks)
    and (every source in linked.sources {
      every order in source.orders { requests.enforces(order) }
    })
    and (every _, ids in matches { matching.is_rising(ids) })
    and every source in linked.sources {
      every function in source.functions {
        if source.plugin is none {
          are_all_on(matching.ids_in(matches, function.name.text), linked.hooks, function)
        } else {
          not matches.has(function.name.text)
        }
      }
    }
}

// The functions before the one at `count` in the file at `file` are nested, and the rest aren't
// yet.
spec fn are_nested(nestings: Nestings, linked: Linked, file: Int, count: Int) -> Bool {
  are_hooks(nestings, linked.hooks) and every i, source in linked.sources {
    every j, function in source.functions {
      if source.plugin is none and (i < file or (i == file and j < count)) {
        is_nested_right(matching.ids_in(nestings, function.name.text), function, linked)
      } else {
        not nestings.has(function.name.text)
      }
    }
  }
}

// The names of the program's functions are all taken, and those that aren't made up belong to the
// sources' functions before the one at `count` in the file at `file`.
spec fn is_sound(
  program: [Definition],
  names: Names,
  linked: Linked,
  file: Int,
  count: Int,
) -> Bool {
  has_distinct_functions(program)
    and calls_only_next(program, linked)
    and (every name in linked.names.taken { names.taken.has(name) })
    and (every definition in program {
      if definition.content is :function(_) { names.taken.has(name_of(definition)) }
    })
    and every i, source in linked.sources {
      every j, function in source.functions {
        if i < file or (i == file and j < count) {
          has_woven(program, function, source, linked)
        } else {
          every definition in program {
            if definition.content is :function(_) { name_of(definition) != function.name.text }
          }
        }
      }
    }
}

// `before` and `after` are the names that were taken before the layers were made, and after.
spec fn are_new_layers(
  layers: [Definition],
  function: Function,
  before: Names,
  after: Names,
  linked: Linked,
) -> Bool {
  layers.size > 0
    and name_of(layers[0]) == function.name.text
    and has_distinct_functions(layers)
    and calls_only_next(layers, linked)
    and (every layer in layers {
      layer.content is :function(_) and after.taken.has(name_of(layer))
    })
    and (every j in 1..layers.size { not before.taken.has(name_of(layers[j])) })
    and every name in before.taken { after.taken.has(name) }
}

proof fn stays_woven(
  program: [Definition],
  more: [Definition],
  function: Function,
  source: Source,
  linked: Linked,
) {
  require has_woven(program, function, source, linked)
  claim has_woven(program + more, function, source, linked)
}

proof fn adds_layers(
  program: [Definition],
  layers: [Definition],
  nesting: List<Size>,
  cutoff: Size?,
  before: Names,
  after: Names,
  linked: Linked,
  file: Int,
  count: Int,
) {
  require 0 <= file < linked.sources.size and 0 <= count < linked.sources[file].functions.size
  require is_sound(program, before, linked, file, count)
  require outline_size(nesting) <= program.size
    and is_outline(program[program.size - outline_size(nesting)..], nesting, cutoff, linked.hooks)
  require are_new_layers(layers, linked.sources[file].functions[count], before, after, linked)
  require are_layers(
    layers,
    nesting,
    cutoff,
    linked.sources[file].functions[count],
    linked.sources[file],
    linked,
  )
  claim is_sound(program + layers, after, linked, file, count + 1)

  prove every source in linked.sources {
    every function in source.functions {
      if has_woven(program, function, source, linked) {
        has_woven(program + layers, function, source, linked)
      }
    }
  } by {
    stays_woven(program, layers, function, source, linked)
  }

  prove is_woven_at(
    program.size,
    nesting,
    cutoff,
    program + layers,
    linked.sources[file].functions[count],
    linked.sources[file],
    linked,
  )
  prove has_distinct_functions(program + layers)
  prove calls_only_next(program + layers, linked)
}

proof fn wraps_soundly(
  layers: [Definition],
  nesting: [Size],
  cutoff: Size?,
  function: Function,
  credit: Credit,
  before: Names,
  after: Names,
  linked: Linked,
) {
  require is_wrapped(layers, function, credit, nesting, cutoff, linked.hooks)
    and has_fresh_names(layers, before, after)
  require calls_only(function.body, linked.names.taken)
    and linked.names.taken.has(function.name.text)
  require every name in linked.names.taken { before.taken.has(name) }
  claim are_new_layers(layers, function, before, after, linked)
  claim every inner in layers[1..] { is_made_up(name_of(inner), linked) }

  prove every depth, stage in stages_of(nesting, cutoff, linked.hooks) {
    every name: Text {
      if calls(layers[depth], name) and is_made_up(name, linked) {
        may_call(depth, name, layers, linked)
      }
    }
  } by {
    if layers[depth].content is :function(layer) {
      calls_in_turn(
        name,
        layer,
        stage.role,
        linked.hooks[stage.hook],
        function,
        name_at(depth + 1, layers),
        name_at(depth + 3, layers),
      )
    }
  }
}
