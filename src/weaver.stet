// Puts the sources together as one plain program.
import ./syntax { Source }
import ./woven { Credit, Definition }

pub fn weave(sources: [Source]) -> List<Definition> {
  var program = List<Definition>()
  for source in sources {
    credit = Credit { owner: "core", file: source.file }
    for global in source.globals {
      program.push(Definition { credit, content: :global(global) })
    }

    for function in source.functions {
      program.push(Definition { credit, content: :function(function) })
    }
  }

  program
}
