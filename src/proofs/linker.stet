// What holds as the linker goes through the definitions.
part of linker

// `own` has the new names of the first `count`, and nothing else.
spec fn are_renamed_globals(before: [Global], after: [Global], own: Namespace, count: Int) -> Bool {
  0 <= count <= before.size == after.size
    and (every at in 0..count {
      after[at].initial == before[at].initial
        and after[at].name.line == before[at].name.line
        and after[at].name.text.has('.')
        and own.globals.get(before[at].name.text) == after[at].name.text
    })
    and every name, _ in own.globals {
      any at in 0..count { before[at].name.text == name }
    }
}

spec fn are_renamed_functions(
  before: [Function],
  after: [Function],
  own: Namespace,
  count: Int,
) -> Bool {
  0 <= count <= before.size == after.size
    and (every at in 0..count {
      after[at].parameters == before[at].parameters
        and after[at].body == before[at].body
        and after[at].name.line == before[at].name.line
        and after[at].name.text.has('.')
        and own.functions.get(before[at].name.text) is some(callee)
        and callee.woven_name == after[at].name.text
    })
    and every name, _ in own.functions {
      any at in 0..count { before[at].name.text == name }
    }
}
