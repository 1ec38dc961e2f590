// What holds as hooks are matched to functions.
part of matching

spec fn is_index(positions: Map<Text, Size>, functions: [read Function]) -> Bool {
  (every at, function in functions { positions.get(function.name.text) == at })
    and every name, at in positions { at < functions.size and functions[at].name.text == name }
}

spec fn has_added(
  before: Matches,
  after: Matches,
  id: Size,
  hosts: [Size],
  functions: [read Function],
) -> Bool {
  (every at, function in functions {
    name = function.name.text
    ids_in(after, name)
      == if hosts.has(at) { ids_in(before, name) + [id] } else { ids_in(before, name) }
  })
    and every name, _ in after {
      before.has(name) or any function in functions { function.name.text == name }
    }
}
