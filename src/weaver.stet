// Puts the sources together as one plain program.
import ./layers
import ./linker
import ./matching
import ./problem { Problem }
import ./requests
import ./rules/linking { has_no_clash }
import ./syntax { Function, Source }
import ./woven { Credit, Definition }

pub fn weave(take loaded: List<Source>, edit warnings: List<Problem>) -> List<Definition> {
  linked = linker.link(loaded)
  matches = matching.match_hooks(linked.hooks, core_functions(linked.sources), edit warnings)
  var wishes = requests.gather(linked, edit warnings)
  var program = List<Definition>(), names = copy linked.names
  for source in linked.sources {
    credit = Credit { owner: source.owner(), file: source.file }
    for global in source.globals {
      program.push(Definition { credit, content: :global(global) })
    }

    for function in source.functions {
      nesting = if matches.get(function.name.text) is some(ids) {
        wishes.nest(function.name.text, ids)
      } else {
        []
      }

      program.append(layers.outline(function.name, credit, nesting, linked.hooks))
      program.append(layers.wrap(function, credit, nesting, linked.hooks, edit names))
    }
  }

  wishes.flag_idle(edit warnings)
  program
}

// Only these can be hooked. A plugin's functions are its own business.
fn core_functions(sources: [Source]) -> List<read Function> {
  proved require has_no_clash(sources)
  claim are_of_core(result, sources, sources.size)

  var functions = List<read Function>()
  for at, source in sources {
    invariant are_of_core(functions, sources, at)

    if source.plugin is not none { continue }
    spec earlier = functions
    for done, function in source.functions {
      invariant functions.size == earlier.size + done
      invariant every i in 0..earlier.size { functions[i] == earlier[i] }
      invariant every i in 0..done { functions[earlier.size + i] == source.functions[i] }

      functions.push(function)
    }
  }

  functions
}

// They are the functions of the core's files among the first `count`, each of them once.
spec fn are_of_core(functions: [read Function], sources: [Source], count: Int) -> Bool {
  0 <= count <= sources.size
    and (every j, function in functions {
      every i in 0..j { functions[i].name.text != function.name.text }
    })
    and (every function in functions {
      any at in 0..count {
        sources[at].plugin is none and sources[at].functions.has(function)
      }
    })
    and every at in 0..count {
      if sources[at].plugin is none {
        every function in sources[at].functions {
          any each in functions { each == function }
        }
      }
    }
}
