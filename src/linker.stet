// Puts the files' definitions into one namespace. The core keeps its names, and a plugin's `count`
// becomes `plugin.count`. That has a dot, so no local can hide it.
part proofs/linker

import ./names { Names }
import ./problem { Problem }
import ./rules/linking { is_linked, is_of_core }
import ./rules/meanings { is_respelled_function, is_respelled_hook }
import ./rules/uses { keeps_to_its_kind, mentions }
import ./scope { Callee, Namespace }
import ./syntax { Function, Global, Hook, Name, Source, core_name }
import ./woven { Credit }

// `variables` are the names that any code which is added to the hook's body has to stay clear of.
pub type LinkedHook {
  pub readonly credit: Credit,
  pub readonly hook: Hook,
  pub readonly variables: Set<Text>,
}
  claim keeps_to_its_kind(@hook)
  claim every name: Text {
    if mentions(@hook, name) { @variables.has(name) }
  }

pub fn LinkedHook.label(self) -> Text { "{@credit.owner}.{@hook.name.text}" }

// Here each name means the same thing in every file. The hooks are in the order they were loaded.
pub data Linked { sources: List<Source>, hooks: List<LinkedHook>, names: Names }

pub fn link(take sources: List<Source>) -> Linked {
  claim if succeeds {
    result.sources.size == (old sources).size and any core: Namespace {
      is_of_core(core, old sources) and every at, source in old sources {
        any own: Namespace { is_linked(source, result.sources[at], own, core) }
      }
    }
  }

  check_plugin_names(sources)
  var names = Names(Set())
  core = define_core(sources, edit names)
  var hooks = List<LinkedHook>()
  for at, edit source in sources {
    invariant sources.size == (old sources).size
      and every i in at..sources.size { sources[i] == (old sources)[i] }
    invariant every i in 0..at {
      any own: Namespace { is_linked((old sources)[i], sources[i], own, core) }
    }

    _ = link_source(edit source, core, edit names, edit hooks)
  }

  Linked { sources, hooks, names }
}

fn define_core(sources: [Source], edit names: Names) -> Namespace {
  claim if succeeds { scope.keeps_names(result) and is_of_core(result, sources) }

  var core = Namespace {}
  for source in sources {
    invariant scope.keeps_names(core) and is_of_core(core, sources)

    if source.plugin is not none { continue }
    for global in source.globals {
      invariant scope.keeps_names(core) and is_of_core(core, sources)

      add_global(edit core, source.file, global.name, global.name.text)
      names.reserve(global.name.text)
    }

    for function in source.functions {
      invariant scope.keeps_names(core) and is_of_core(core, sources)

      add_function(edit core, source.file, function, function.name.text)
      names.reserve(function.name.text)
    }
  }

  core
}

// Returns the file's own namespace.
fn link_source(
  edit source: Source,
  core: Namespace,
  edit names: Names,
  edit hooks: List<LinkedHook>,
) -> Namespace {
  proved require scope.keeps_names(core)
  claim if succeeds { is_linked(old source, source, result, core) }

  var own = Namespace {}
  if copy source.plugin is some(plugin) {
    rename_globals(edit source.globals, source.file, plugin.text, edit own, edit names)
    rename_functions(edit source.functions, source.file, plugin.text, edit own, edit names)
  }

  resolve_functions(edit source.functions, source.file, own, core)
  check_hook_names(source)
  resolve_hooks(
    edit source.hooks,
    Credit { owner: source.owner(), file: source.file },
    own,
    core,
    edit hooks,
  )
  own
}

fn rename_globals(
  edit globals: [Global],
  file: Str,
  plugin: Str,
  edit own: Namespace,
  edit names: Names,
) {
  proved require own.globals.is_empty()
  claim identical(own.functions, old own.functions)
  claim if succeeds { are_renamed_globals(old globals, globals, own, globals.size) }

  for at, edit global in globals {
    invariant are_renamed_globals(old globals, globals, own, at)
    invariant every i in at..globals.size { globals[i] == (old globals)[i] }

    woven = woven_name(plugin, global.name.text, edit names)
    add_global(edit own, file, global.name, woven)
    global.name.text = woven
  }
}

fn rename_functions(
  edit functions: [Function],
  file: Str,
  plugin: Str,
  edit own: Namespace,
  edit names: Names,
) {
  proved require own.functions.is_empty()
  claim identical(own.globals, old own.globals)
  claim if succeeds {
    are_renamed_functions(old functions, functions, own, functions.size)
  }

  for at, edit function in functions {
    invariant are_renamed_functions(old functions, functions, own, at)
    invariant every i in at..functions.size { functions[i] == (old functions)[i] }

    woven = woven_name(plugin, function.name.text, edit names)
    add_function(edit own, file, function, woven)
    function.name.text = woven
  }
}

fn resolve_functions(edit functions: [Function], file: Str, own: Namespace, core: Namespace) {
  proved require scope.is_dotted(own) and scope.keeps_names(core)
  claim if succeeds {
    every at, function in old functions {
      functions[at].name == function.name
        and is_respelled_function(function, functions[at], own, core)
    }
  }

  for edit function in functions { scope.resolve_function(edit function, file, own, core) }
}

fn resolve_hooks(
  edit hooks: [Hook],
  credit: Credit,
  own: Namespace,
  core: Namespace,
  edit linked: List<LinkedHook>,
) {
  proved require scope.is_dotted(own) and scope.keeps_names(core)
  claim if succeeds {
    every at, hook in old hooks { is_respelled_hook(hook, hooks[at], own, core) }
  }

  for edit hook in hooks {
    variables = scope.resolve_hook(edit hook, credit.file, own, core)
    linked.push(LinkedHook { credit, hook, variables })
  }
}

fn check_hook_names(source: Source) {
  var seen = Set<Text>()
  for hook in source.hooks {
    if seen.has(hook.name.text) { fail clash(source.file, hook.name, "is defined twice") }
    seen.add(hook.name.text)
  }
}

// A credit has to name one author.
fn check_plugin_names(sources: [Source]) {
  var files = Map<Text, Text>()
  for source in sources {
    plugin = source.plugin else continue
    if plugin.text == core_name { fail clash(source.file, plugin, "can't be a plugin's name") }
    if files.get(plugin.text) is some(earlier) {
      fail clash(source.file, plugin, "is already loaded, from {earlier}")
    }

    files[plugin.text] = source.file
  }
}

fn add_global(edit namespace: Namespace, file: Str, name: Name, woven: Str) {
  if namespace.globals.has(name.text) { fail clash(file, name, "is defined twice") }
  namespace.globals[name.text] = woven
}

fn add_function(edit namespace: Namespace, file: Str, function: Function, woven: Str) {
  name = function.name
  if namespace.functions.has(name.text) { fail clash(file, name, "is defined twice") }
  namespace.functions[name.text] = Callee { woven_name: woven, arity: function.parameters.size }
}

fn woven_name(plugin: Str, name: Str, edit names: Names) -> Text {
  claim result.has('.') and not (old names).taken.has(result)
  claim every other: Text {
    names.taken.has(other) == (other == result or (old names).taken.has(other))
  }

  names.fresh("{plugin}.{name}")
}

fn clash(file: Str, name: Name, complaint: Str) -> Problem {
  Problem { file, line: name.line, message: "`{name.text}` {complaint}" }
}
