// Writes the comment that lists a function's hooks, and tells a reader at a glance what runs.
import ./linker { LinkedHook }
import ./rules/replacing { is_outline }
import ./syntax { Name }
import ./woven { Credit, Definition }

pub fn outline(
  target: Name,
  credit: Credit,
  nesting: [Size],
  cutoff: Size?,
  hooks: [LinkedHook],
) -> List<Definition> {
  claim is_outline(result, nesting, cutoff, hooks)

  if nesting.is_empty() { return [] }
  var lines: List<Definition> = [comment(credit, target, "{target.text}, from the outside in:")]
  for depth, id in nesting {
    linked = hooks[id]
    word = if linked.hook.is_nonreentrant { "nonreentrant " } else { "" }
    text = "  {depth + 1}. {word}{linked.hook.kind.name} {linked.label()}"
    lines.push(comment(linked.credit, linked.hook.name, text, shuts_off(cutoff, depth)))
  }

  text = "  {nesting.size + 1}. the original"
  lines.push(comment(credit, target, text, shuts_off(cutoff, nesting.size)))
  lines
}

fn comment(credit: Credit, subject: Name, text: Str, never_runs: Bool = false) -> Definition {
  Definition { credit, content: :comment(subject.line, text, never_runs) }
}

// The original's depth is the number of its hooks.
fn shuts_off(cutoff: Size?, depth: Size) -> Bool { cutoff is some(at) and at < depth }
