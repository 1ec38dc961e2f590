// Puts the sources together as one plain program.
import ./layers
import ./linker { LinkedHook }
import ./matching
import ./problem { Problem }
import ./requests
import ./syntax { Function, Source }
import ./woven { Credit, Definition }

pub fn weave(take loaded: List<Source>, edit warnings: List<Problem>) -> List<Definition> {
  linked = linker.link(loaded)
  matches = matching.match_hooks(linked.hooks, core_functions(linked.sources), edit warnings)
  var wishes = requests.gather(linked, edit warnings)
  var program = List<Definition>(), names = copy linked.names
  for source in linked.sources {
    credit = Credit { owner: source.owner(), file: source.file }
    for global in source.globals {
      program.push(Definition { credit, content: :global(global) })
    }

    for function in source.functions {
      var hooks = List<read LinkedHook>()
      if matches.get(function.name.text) is some(ids) {
        for id in wishes.nest(function.name.text, ids) { hooks.push(linked.hooks[id]) }
      }

      program.append(layers.outline(function.name, credit, hooks))
      program.append(layers.wrap(function, credit, hooks, edit names))
    }
  }

  wishes.flag_idle(edit warnings)
  program
}

// Only these can be hooked. A plugin's functions are its own business.
fn core_functions(sources: [Source]) -> List<read Function> {
  var functions = List<read Function>()
  for source in sources {
    if source.plugin is not none { continue }
    for function in source.functions { functions.push(function) }
  }

  functions
}
