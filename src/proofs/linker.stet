// What holds as the linker goes through the definitions.
part of linker

// `own` has the new names of the first `count`, and nothing else.
spec fn are_renamed_globals(before: [Global], after: [Global], own: Namespace, count: Int) -> Bool {
  0 <= count <= before.size == after.size
    and (every at in 0..count {
      after[at].initial == before[at].initial
        and after[at].name.line == before[at].name.line
        and after[at].name.text.has('.')
        and own.globals.get(before[at].name.text) == after[at].name.text
    })
    and every name, _ in own.globals {
      any at in 0..count { before[at].name.text == name }
    }
}

spec fn are_renamed_functions(
  before: [Function],
  after: [Function],
  own: Namespace,
  count: Int,
) -> Bool {
  0 <= count <= before.size == after.size
    and (every at in 0..count {
      after[at].parameters == before[at].parameters
        and after[at].body == before[at].body
        and after[at].name.line == before[at].name.line
        and after[at].name.text.has('.')
        and own.functions.get(before[at].name.text) is some(callee)
        and callee.woven_name == after[at].name.text
    })
    and every name, _ in own.functions {
      any at in 0..count { before[at].name.text == name }
    }
}

spec fn keeps_all(before: Names, after: Names) -> Bool {
  every name in before.taken { after.taken.has(name) }
}

spec fn are_fresh(given: [Text], before: Names, after: Names) -> Bool {
  every j, name in given {
    after.taken.has(name) and not before.taken.has(name) and every i in 0..j { given[i] != name }
  }
}

spec fn is_unregistered(source: Source, taken: Set<Text>) -> Bool {
  (every global in source.globals { not taken.has(global.name.text) })
    and every function in source.functions { not taken.has(function.name.text) }
}

spec fn calls_within(body: Block, own: Namespace, core: Namespace) -> Bool {
  every name: Text {
    if is_in_block(:call(name), body) { scope.is_callable(name, own, core) }
  }
}

spec fn has_added_hooks(
  before: [LinkedHook],
  after: [LinkedHook],
  hooks: [Hook],
  credit: Credit,
) -> Bool {
  after.size == before.size + hooks.size and every at, linked in after {
    if at < before.size {
      linked.hook == before[at].hook and linked.credit == before[at].credit
    } else {
      linked.hook == hooks[at - before.size] and linked.credit == credit
    }
  }
}

spec fn has_added_globals(
  before: Namespace,
  after: Namespace,
  globals: [Global],
  taken: Set<Text>,
) -> Bool {
  (every j, global in globals {
    taken.has(global.name.text)
      and not before.globals.has(global.name.text)
      and every i in 0..j { globals[i].name.text != global.name.text }
  })
    and every name: Text {
      after.globals.get(name)
        == if any global in globals { global.name.text == name } {
          some(name)
        } else {
          before.globals.get(name)
        }
    }
}

spec fn has_added_functions(
  before: Namespace,
  after: Namespace,
  functions: [Function],
  taken: Set<Text>,
) -> Bool {
  (every j, function in functions {
    taken.has(function.name.text)
      and not before.functions.has(function.name.text)
      and every i in 0..j { functions[i].name.text != function.name.text }
  })
    and every name: Text {
      if any function in functions { function.name.text == name } {
        after.functions.get(name) is some(callee) and callee.woven_name == name
      } else {
        after.functions.get(name) == before.functions.get(name)
      }
    }
}

// It has the definitions of the core's files among the first `count`, and none of those clash.
spec fn is_core_so_far(core: Namespace, sources: [Source], count: Int, taken: Set<Text>) -> Bool {
  scope.keeps_names(core)
    and (every name, _ in core.functions { taken.has(name) })
    and every j, source in sources {
      if j < count and source.plugin is none {
        is_registered(source, taken)
          and has_no_twins(source)
          and (every global in source.globals { core.globals.has(global.name.text) })
          and (every function in source.functions { core.functions.has(function.name.text) })
          and every i in 0..j {
            if sources[i].plugin is none { are_apart(sources[i], source) }
          }
      }
    }
}

spec fn have_fresh_flags(hooks: [LinkedHook], before: Names, after: Names) -> Bool {
  have_own_flags(hooks, []) and every linked in hooks {
    if linked.flag is some(flag) { after.taken.has(flag) and not before.taken.has(flag) }
  }
}
