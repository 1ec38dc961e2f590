// Puts the files' definitions into one namespace. The core keeps its names, and a plugin's `count`
// becomes `plugin.count`. That has a dot, so no local can hide it.
import ./names { Names }
import ./problem { Problem }
import ./rules/uses { keeps_to_its_kind, mentions }
import ./scope { Callee, Namespace }
import ./syntax { Hook, Name, Source, core_name }
import ./woven { Credit }

// `variables` are the names that any code which is added to the hook's body has to stay clear of.
pub type LinkedHook {
  pub readonly credit: Credit,
  pub readonly hook: Hook,
  pub readonly variables: Set<Text>,
}
  claim keeps_to_its_kind(@hook)
  claim every name: Text {
    if mentions(@hook, name) { @variables.has(name) }
  }

pub fn LinkedHook.label(self) -> Text { "{@credit.owner}.{@hook.name.text}" }

// Here each name means the same thing in every file. The hooks are in the order they were loaded.
pub data Linked { sources: List<Source>, hooks: List<LinkedHook>, names: Names }

pub fn link(take sources: List<Source>) -> Linked {
  check_plugin_names(sources)
  var core = Namespace {}, names = Names(Set())
  for edit source in sources {
    invariant scope.keeps_names(core)

    if source.plugin is none { define(edit core, edit source, edit names) }
  }

  var hooks = List<LinkedHook>()
  for edit source in sources {
    var own = Namespace {}
    if source.plugin is not none { define(edit own, edit source, edit names) }
    for edit function in source.functions {
      scope.resolve_function(edit function, source.file, own, core)
    }

    check_hook_names(source)
    credit = Credit { owner: source.owner(), file: source.file }
    for edit hook in source.hooks {
      variables = scope.resolve_hook(edit hook, source.file, own, core)
      hooks.push(LinkedHook { credit, hook, variables })
    }
  }

  Linked { sources, hooks, names }
}

fn check_hook_names(source: Source) {
  var seen = Set<Text>()
  for hook in source.hooks {
    if seen.has(hook.name.text) { fail clash(source.file, hook.name, "is defined twice") }
    seen.add(hook.name.text)
  }
}

// A credit has to name one author.
fn check_plugin_names(sources: [Source]) {
  var files = Map<Text, Text>()
  for source in sources {
    plugin = source.plugin else continue
    if plugin.text == core_name { fail clash(source.file, plugin, "can't be a plugin's name") }
    if files.get(plugin.text) is some(earlier) {
      fail clash(source.file, plugin, "is already loaded, from {earlier}")
    }

    files[plugin.text] = source.file
  }
}

fn define(edit namespace: Namespace, edit source: Source, edit names: Names) {
  claim if succeeds and source.plugin is none and scope.keeps_names(old namespace) {
    scope.keeps_names(namespace)
  }

  claim if succeeds and source.plugin is not none and scope.is_dotted(old namespace) {
    scope.is_dotted(namespace)
  }

  claim source.plugin == old source.plugin

  for edit global in source.globals {
    name = copy global.name
    if namespace.globals.has(name.text) { fail clash(source.file, name, "is defined twice") }
    global.name.text = woven_name(source.plugin, name.text, edit names)
    namespace.globals[name.text] = global.name.text
  }

  for edit function in source.functions {
    name = copy function.name
    if namespace.functions.has(name.text) { fail clash(source.file, name, "is defined twice") }
    function.name.text = woven_name(source.plugin, name.text, edit names)
    callee = Callee { woven_name: function.name.text, arity: function.parameters.size }
    namespace.functions[name.text] = callee
  }
}

fn woven_name(plugin: Name?, name: Str, edit names: Names) -> Text {
  claim if plugin is none {
    result == name
  } else {
    result.has('.') and not (old names).taken.has(result)
  }

  claim every other: Text {
    names.taken.has(other) == (other == result or (old names).taken.has(other))
  }

  if plugin is some(owner) { return names.fresh("{owner.text}.{name}") }
  names.reserve(name)
  name
}

fn clash(file: Str, name: Name, complaint: Str) -> Problem {
  Problem { file, line: name.line, message: "`{name.text}` {complaint}" }
}
