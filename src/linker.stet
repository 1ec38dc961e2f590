// Puts the files' definitions into one namespace. The core keeps its names, and a plugin's `count`
// becomes `plugin.count`. That has a dot, so no local can hide it.
part proofs/linker

import ./callees
import ./names { Names }
import ./problem { Problem }
import ./rules/linking {
  are_apart, are_hooks_of, calls_only, credit_for, has_no_clash, has_no_twins, have_own_flags,
  are_listed, is_linked, is_of_core, is_registered, is_renamed, is_settled,
}
import ./rules/meanings { is_respelled_function, is_respelled_hook }
import ./rules/uses { is_in_block, keeps_to_its_kind, mentions, never_proceeds }
import ./scope { Callee, Namespace }
import ./syntax { Block, Function, Global, Hook, Name, Source, core_name }
import ./woven { Credit }

// `variables` are the names that any code which is added to the hook's body has to stay clear of.
// A nonreentrant hook's `flag` names the global that's true while it's busy.
pub type LinkedHook {
  pub readonly credit: Credit,
  pub readonly hook: Hook,
  pub readonly variables: Set<Text>,
  pub readonly is_replacing: Bool,
  pub readonly flag: Text? = none,
}
  claim keeps_to_its_kind(@hook)
  claim @is_replacing == never_proceeds(@hook)
  claim every name: Text {
    if mentions(@hook, name) { @variables.has(name) }
  }

pub fn LinkedHook.label(self) -> Text { "{@credit.owner}.{@hook.name.text}" }

pub fn LinkedHook.warning(self, message: Str) -> Problem {
  Problem { file: @credit.file, line: @hook.name.line, message }
}

// Here each name means the same thing in every file. The hooks are in the order they were loaded.
// `labels` has each plugin's function as its author spelled it, by the name that it's woven under.
pub type Linked {
  pub readonly sources: List<Source>,
  pub readonly hooks: List<LinkedHook>,
  pub readonly names: Names,
  labels: Map<Text, Text>,
}
  claim are_hooks_of(@hooks, @sources)
  claim has_no_clash(@sources) and have_own_flags(@hooks, @sources)
  claim every source in @sources { is_settled(source, @names.taken) }
  claim every linked in @hooks { calls_only(linked.hook.body, @names.taken) }

// What messages call the function. The core's functions are never renamed.
pub fn Linked.label_of(self, function: Function) -> Text {
  @labels.get(function.name.text) else function.name.text
}

// Only the core's functions can be hooked. A plugin's are its own business.
pub type Authors = core | anyone

// They're in the order they were loaded.
pub fn Linked.functions_by(self, authors: Authors) -> List<read Function> {
  claim are_listed(result, authors, @sources, @sources.size)

  var functions = List<read Function>()
  for source in @sources {
    if authors is :core and source.plugin is not none { continue }
    for function in source.functions { functions.push(function) }
  }

  functions
}

pub fn link(take sources: List<Source>) -> Linked {
  claim if succeeds {
    result.sources.size == (old sources).size and any core: Namespace {
      is_of_core(core, old sources) and every at, source in old sources {
        any own: Namespace { is_linked(source, result.sources[at], own, core) }
      }
    }
  }

  check_plugin_names(sources)
  var names = Names(Set())
  core = define_core(sources, edit names)
  var hooks = List<LinkedHook>(), labels = Map<Text, Text>()
  for at, edit source in sources {
    invariant sources.size == (old sources).size
      and every i in at..sources.size { sources[i] == (old sources)[i] }
    invariant every i in 0..at {
      any own: Namespace { is_linked((old sources)[i], sources[i], own, core) }
    }

    invariant every i in 0..at {
      is_renamed((old sources)[i], sources[i]) and is_settled(sources[i], names.taken)
    }

    invariant are_hooks_of(hooks, sources[..at])
    invariant every linked in hooks { calls_only(linked.hook.body, names.taken) }
    invariant every name, _ in core.functions { names.taken.has(name) }
    invariant every i, each in sources {
      if i < at or each.plugin is none { is_registered(each, names.taken) and has_no_twins(each) }
    }

    invariant every j in 0..sources.size {
      every i in 0..j {
        if (i < at or sources[i].plugin is none) and (j < at or sources[j].plugin is none) {
          are_apart(sources[i], sources[j])
        }
      }
    }

    renamed = link_source(edit source, core, edit names, edit hooks)
    add_labels(edit labels, source.owner(), renamed)
  }

  name_flags(edit hooks, edit names)
  Linked { sources, hooks, names, labels }
}

fn add_labels(edit labels: Map<Text, Text>, plugin: Str, own: Namespace) {
  for name, callee in own.functions { labels[callee.woven_name] = "{plugin}.{name}" }
}

// This comes last, so that no author's name has to give way to a flag's.
fn name_flags(edit hooks: [LinkedHook], edit names: Names) {
  claim keeps_all(old names, names) and have_fresh_flags(hooks, old names, names)
  claim every at, linked in old hooks {
    hooks[at].hook == linked.hook and hooks[at].credit == linked.credit
  }

  for edit linked in hooks {
    linked.flag = if linked.hook.is_nonreentrant {
      woven_name(linked.credit.owner, "{linked.hook.name.text}__busy", edit names)
    } else {
      none
    }
  }
}

fn define_core(sources: [Source], edit names: Names) -> Namespace {
  claim if succeeds {
    is_of_core(result, sources) and is_core_so_far(result, sources, sources.size, names.taken)
  }

  var core = Namespace {}
  for at, source in sources {
    invariant is_of_core(core, sources) and is_core_so_far(core, sources, at, names.taken)

    if source.plugin is not none { continue }
    add_core_globals(edit core, source, edit names)
    add_core_functions(edit core, source, edit names)
  }

  core
}

fn add_core_globals(edit core: Namespace, source: Source, edit names: Names) {
  claim identical(core.functions, old core.functions) and keeps_all(old names, names)
  claim if succeeds {
    has_added_globals(old core, core, source.globals, names.taken)
  }

  for global in source.globals {
    add_global(edit core, source.file, global.name, global.name.text)
    names.reserve(global.name.text)
  }
}

fn add_core_functions(edit core: Namespace, source: Source, edit names: Names) {
  claim identical(core.globals, old core.globals) and keeps_all(old names, names)
  claim if succeeds {
    has_added_functions(old core, core, source.functions, names.taken)
  }

  for function in source.functions {
    add_function(edit core, source.file, function, function.name.text)
    names.reserve(function.name.text)
  }
}

// Returns the file's own namespace.
fn link_source(
  edit source: Source,
  core: Namespace,
  edit names: Names,
  edit hooks: List<LinkedHook>,
) -> Namespace {
  proved require scope.keeps_names(core)
  proved require every name, _ in core.functions { names.taken.has(name) }
  proved require if source.plugin is none {
    is_registered(source, names.taken) and has_no_twins(source)
  }

  claim keeps_all(old names, names)
  claim if succeeds { is_linked(old source, source, result, core) }
  claim if succeeds { is_settled(source, names.taken) and has_no_twins(source) }
  claim if succeeds {
    has_added_hooks(old hooks, hooks, source.hooks, credit_for(source))
  }

  claim if succeeds and source.plugin is not none { is_unregistered(source, old names.taken) }
  claim if succeeds {
    (old hooks).size <= hooks.size and every at, linked in hooks {
      if at < (old hooks).size {
        linked.hook == (old hooks)[at].hook
      } else {
        calls_only(linked.hook.body, names.taken)
      }
    }
  }

  var own = Namespace {}
  if copy source.plugin is some(plugin) {
    rename_globals(edit source.globals, source.file, plugin.text, edit own, edit names)
    rename_functions(edit source.functions, source.file, plugin.text, edit own, edit names)
  }

  resolve_functions(edit source.functions, source.file, own, core)
  check_hook_names(source)
  resolve_hooks(
    edit source.hooks,
    Credit { owner: source.owner(), file: source.file },
    own,
    core,
    edit hooks,
  )
  own
}

fn rename_globals(
  edit globals: [Global],
  file: Str,
  plugin: Str,
  edit own: Namespace,
  edit names: Names,
) {
  proved require own.globals.is_empty()
  claim keeps_all(old names, names)
  claim if succeeds {
    are_fresh(globals.map(each => each.name.text), old names, names)
  }

  claim identical(own.functions, old own.functions)
  claim if succeeds { are_renamed_globals(old globals, globals, own, globals.size) }

  for at, edit global in globals {
    invariant keeps_all(old names, names)
      and are_fresh(globals[..at].map(each => each.name.text), old names, names)

    woven = woven_name(plugin, global.name.text, edit names)
    add_global(edit own, file, global.name, woven)
    global.name.text = woven
  }
}

fn rename_functions(
  edit functions: [Function],
  file: Str,
  plugin: Str,
  edit own: Namespace,
  edit names: Names,
) {
  proved require own.functions.is_empty()
  claim keeps_all(old names, names)
  claim if succeeds {
    are_fresh(functions.map(each => each.name.text), old names, names)
  }

  claim identical(own.globals, old own.globals)
  claim if succeeds {
    are_renamed_functions(old functions, functions, own, functions.size)
  }

  for at, edit function in functions {
    invariant keeps_all(old names, names)
      and are_fresh(functions[..at].map(each => each.name.text), old names, names)

    woven = woven_name(plugin, function.name.text, edit names)
    add_function(edit own, file, function, woven)
    function.name.text = woven
  }
}

fn resolve_functions(edit functions: [Function], file: Str, own: Namespace, core: Namespace) {
  proved require scope.is_dotted(own) and scope.keeps_names(core)
  claim if succeeds {
    every at, function in old functions {
      functions[at].name == function.name
        and is_respelled_function(function, functions[at], own, core)
        and calls_within(functions[at].body, own, core)
    }
  }

  for edit function in functions { scope.resolve_function(edit function, file, own, core) }
}

fn resolve_hooks(
  edit hooks: [Hook],
  credit: Credit,
  own: Namespace,
  core: Namespace,
  edit linked: List<LinkedHook>,
) {
  proved require scope.is_dotted(own) and scope.keeps_names(core)
  claim if succeeds {
    every at, hook in old hooks {
      is_respelled_hook(hook, hooks[at], own, core) and calls_within(hooks[at].body, own, core)
    }
  }

  claim if succeeds { has_added_hooks(old linked, linked, hooks, credit) }

  for edit hook in hooks {
    variables = scope.resolve_hook(edit hook, credit.file, own, core)
    is_replacing = hook.kind is :around and not callees.of(hook.body).has_proceed
    linked.push(LinkedHook { credit, hook, variables, is_replacing })
  }
}

fn check_hook_names(source: Source) {
  var seen = Set<Text>()
  for hook in source.hooks {
    if seen.has(hook.name.text) { fail clash(source.file, hook.name, "is defined twice") }
    seen.add(hook.name.text)
  }
}

// A credit has to name one author.
fn check_plugin_names(sources: [Source]) {
  var files = Map<Text, Text>()
  for source in sources {
    plugin = source.plugin else continue
    if plugin.text == core_name { fail clash(source.file, plugin, "can't be a plugin's name") }
    if files.get(plugin.text) is some(earlier) {
      fail clash(source.file, plugin, "is already loaded, from {earlier}")
    }

    files[plugin.text] = source.file
  }
}

fn add_global(edit namespace: Namespace, file: Str, name: Name, woven: Str) {
  if namespace.globals.has(name.text) { fail clash(file, name, "is defined twice") }
  namespace.globals[name.text] = woven
}

fn add_function(edit namespace: Namespace, file: Str, function: Function, woven: Str) {
  name = function.name
  if namespace.functions.has(name.text) { fail clash(file, name, "is defined twice") }
  namespace.functions[name.text] = Callee { woven_name: woven, arity: function.parameters.size }
}

fn woven_name(plugin: Str, name: Str, edit names: Names) -> Text {
  claim result.has('.') and not (old names).taken.has(result)
  claim every other: Text {
    names.taken.has(other) == (other == result or (old names).taken.has(other))
  }

  names.fresh("{plugin}.{name}")
}

fn clash(file: Str, name: Name, complaint: Str) -> Problem {
  Problem { file, line: name.line, message: "`{name.text}` {complaint}" }
}
