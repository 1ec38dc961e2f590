// How the sources have to look once they share one namespace.
import ../linker { Authors, LinkedHook }
import ../scope { Namespace }
import ../syntax { Block, Function, Hook, Name, Source }
import ../woven { Credit }
import ./meanings { is_builtin, is_respelled_function, is_respelled_hook }
import ./uses { is_in_block }

// The core's namespace has nothing that the core doesn't define.
pub spec fn is_of_core(core: Namespace, sources: [Source]) -> Bool {
  (every name, _ in core.globals {
    any source in sources { source.plugin is none and has_global(source, name) }
  })
    and every name, _ in core.functions {
      any source in sources { source.plugin is none and has_function(source, name) }
    }
}

pub spec fn has_global(source: Source, name: Text) -> Bool {
  any global in source.globals { global.name.text == name }
}

pub spec fn has_function(source: Source, name: Text) -> Bool {
  any function in source.functions { function.name.text == name }
}

// Only names have changed. `own` gives the new name of each of a plugin's definitions.
pub spec fn is_linked(source: Source, woven: Source, own: Namespace, core: Namespace) -> Bool {
  is_renamed(source, woven)
    and (if source.plugin is none {
      own.globals.is_empty() and own.functions.is_empty()
    } else {
      lists(own, source, woven) and is_of(own, source)
    })
    and (every at, function in source.functions {
      is_respelled_function(function, woven.functions[at], own, core)
    })
    and woven.hooks.size == source.hooks.size
    and every at, hook in source.hooks { is_respelled_hook(hook, woven.hooks[at], own, core) }
}

// The core's definitions keep their names, and a plugin's get a dot, which no built-in has.
pub spec fn is_renamed(source: Source, woven: Source) -> Bool {
  woven.file == source.file
    and woven.plugin == source.plugin
    and woven.orders == source.orders
    and woven.globals.size == source.globals.size
    and woven.functions.size == source.functions.size
    and (every at, global in source.globals {
      woven.globals[at].initial == global.initial
        and is_new_name(global.name, woven.globals[at].name, source)
    })
    and every at, function in source.functions {
      is_new_name(function.name, woven.functions[at].name, source)
    }
}

pub spec fn is_new_name(name: Name, woven: Name, source: Source) -> Bool {
  woven.line == name.line
    and if source.plugin is none { woven.text == name.text } else { woven.text.has('.') }
}

pub spec fn lists(namespace: Namespace, source: Source, woven: Source) -> Bool {
  woven.globals.size == source.globals.size
    and woven.functions.size == source.functions.size
    and (every at, global in source.globals {
      namespace.globals.get(global.name.text) == woven.globals[at].name.text
    })
    and every at, function in source.functions {
      namespace.functions.get(function.name.text) is some(callee)
        and callee.woven_name == woven.functions[at].name.text
    }
}

pub spec fn is_of(own: Namespace, source: Source) -> Bool {
  (every name, _ in own.globals { has_global(source, name) })
    and every name, _ in own.functions { has_function(source, name) }
}

// No two functions have one name, and no two globals do.
pub spec fn has_no_clash(sources: [Source]) -> Bool {
  every j, source in sources {
    has_no_twins(source) and every i in 0..j { are_apart(sources[i], source) }
  }
}

pub spec fn have_own_names(functions: [read Function]) -> Bool {
  every j, function in functions {
    every i in 0..j { functions[i].name.text != function.name.text }
  }
}

spec fn is_by(source: Source, authors: Authors) -> Bool {
  authors is :anyone or source.plugin is none
}

// They are the functions of those authors' files among the first `count`, each of them once.
pub spec fn are_listed(
  functions: [read Function],
  authors: Authors,
  sources: [Source],
  count: Int,
) -> Bool {
  0 <= count <= sources.size
    and have_own_names(functions)
    and (every function in functions {
      any at in 0..count {
        is_by(sources[at], authors) and sources[at].functions.has(function)
      }
    })
    and every at in 0..count {
      if is_by(sources[at], authors) {
        every function in sources[at].functions {
          any each in functions { each == function }
        }
      }
    }
}

pub spec fn has_no_twins(source: Source) -> Bool {
  (every j, global in source.globals {
    every i in 0..j { source.globals[i].name.text != global.name.text }
  })
    and every j, function in source.functions {
      every i in 0..j { source.functions[i].name.text != function.name.text }
    }
}

pub spec fn are_apart(first: Source, second: Source) -> Bool {
  (every a in first.globals {
    every b in second.globals { a.name.text != b.name.text }
  })
    and every a in first.functions {
      every b in second.functions { a.name.text != b.name.text }
    }
}

// Each nonreentrant hook has a flag that's no other hook's, and isn't one of the sources' globals.
// It has a dot, so no local can hide it.
pub spec fn have_own_flags(hooks: [LinkedHook], sources: [Source]) -> Bool {
  every j, linked in hooks {
    match linked.flag {
      none => not linked.hook.is_nonreentrant
      some(flag) => linked.hook.is_nonreentrant
        and flag.has('.')
        and (every i in 0..j { hooks[i].flag != flag })
        and every source in sources { not has_global(source, flag) }
    }
  }
}

pub spec fn is_registered(source: Source, taken: Set<Text>) -> Bool {
  (every global in source.globals { taken.has(global.name.text) })
    and every function in source.functions { taken.has(function.name.text) }
}

// So it can't call a function that's given a fresh name later.
pub spec fn calls_only(body: Block, taken: Set<Text>) -> Bool {
  every name: Text {
    if is_in_block(:call(name), body) { taken.has(name) or is_builtin(name) }
  }
}

pub spec fn is_settled(source: Source, taken: Set<Text>) -> Bool {
  is_registered(source, taken)
    and every function in source.functions { calls_only(function.body, taken) }
}

pub spec fn credit_for(source: Source) -> Credit {
  Credit { owner: if source.plugin is some(name) { name.text } else { "core" }, file: source.file }
}

spec data Signed { credit: Credit, hook: Hook }

// They are all of the sources' hooks, in the order they were loaded.
pub spec fn are_hooks_of(hooks: [LinkedHook], sources: [Source]) -> Bool {
  hooks.map(linked => Signed { credit: linked.credit, hook: linked.hook })
    == sources.flat_map(source => signed_hooks(source))
}

spec fn signed_hooks(source: Source) -> [Signed] {
  source.hooks.map(hook => Signed { credit: credit_for(source), hook })
}
