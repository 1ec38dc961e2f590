// Puts the files' definitions into one namespace. The core keeps its names, and a plugin's `count`
// becomes `plugin.count`. That has a dot, so no local can hide it.
import ./names { Names }
import ./problem { Problem }
import ./scope { Callee, Namespace, Scope }
import ./syntax { Name, Source, core_name }

// In these sources, each name means the same thing in every file.
pub data Linked { sources: List<Source>, names: Names }

pub fn link(take sources: List<Source>) -> Linked {
  check_plugin_names(sources)
  var core = Namespace {}
  for edit source in sources {
    if source.plugin is none { define(edit core, edit source, name => "{name}") }
  }

  var names = Names(Set.of(core.globals.keys() + core.functions.keys()))
  for edit source in sources {
    var own = Namespace {}
    if copy source.plugin is some(plugin) {
      define(edit own, edit source, name => names.fresh("{plugin.text}.{name}"))
    }

    for edit function in source.functions {
      var body_scope = Scope(source.file, own, core)
      body_scope.resolve(function.parameters, edit function.body)
    }
  }

  Linked { sources, names }
}

// A credit has to name one author.
fn check_plugin_names(sources: [Source]) {
  var files = Map<Text, Text>()
  for source in sources {
    plugin = source.plugin else continue
    if plugin.text == core_name { fail clash(source.file, plugin, "can't be a plugin's name") }
    if files.get(plugin.text) is some(earlier) {
      fail clash(source.file, plugin, "is already loaded, from {earlier}")
    }

    files[plugin.text] = source.file
  }
}

fn define(edit namespace: Namespace, edit source: Source, woven_name_for: fn(Str) -> Text) {
  for edit global in source.globals {
    name = copy global.name
    if namespace.globals.has(name.text) { fail clash(source.file, name, "is defined twice") }
    global.name.text = woven_name_for(name.text)
    namespace.globals[name.text] = global.name.text
  }

  for edit function in source.functions {
    name = copy function.name
    if namespace.functions.has(name.text) { fail clash(source.file, name, "is defined twice") }
    function.name.text = woven_name_for(name.text)
    callee = Callee { woven_name: function.name.text, arity: function.parameters.size }
    namespace.functions[name.text] = callee
  }
}

fn clash(file: Str, name: Name, complaint: Str) -> Problem {
  Problem { file, line: name.line, message: "`{name.text}` {complaint}" }
}
