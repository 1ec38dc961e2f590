// Puts the sources together as one plain program.
import ./linker
import ./syntax { Source }
import ./woven { Credit, Definition }

pub fn weave(take sources: List<Source>) -> List<Definition> {
  var program = List<Definition>()
  for source in linker.link(sources).sources {
    credit = Credit { owner: source.owner(), file: source.file }
    for global in source.globals {
      program.push(Definition { credit, content: :global(global) })
    }

    for function in source.functions {
      program.push(Definition { credit, content: :function(function) })
    }
  }

  program
}
