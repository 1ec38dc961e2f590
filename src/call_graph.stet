// Who calls whom. Each hook and each function is a *stop*, with a number. The hooks come first, so
// a hook's stop is its id, and then the functions of every file.
import ./callees
import ./linker { Linked, LinkedHook }
import ./rules/linking { are_listed, have_own_names }
import ./rules/routes { are_hooks, are_links, is_call }
import ./rules/uses { is_in_block }
import ./syntax { Block, Function }

// For each hooked function's name, the ids of its hooks.
pub type HooksOn = Map<Text, List<Size>>

// For each stop, `calls` has those of the functions that its body calls.
pub type CallGraph {
  pub readonly hooks: [LinkedHook],
  pub readonly functions: List<read Function>,
  labels: List<Text>,
  calls: List<List<Size>>,
}
  claim have_own_names(@functions) and @labels.size == @calls.size
  claim @calls.size == @hooks.size + @functions.size and every from, own in @calls {
    every to: Size { own.has(to) == is_call(from, to, @hooks, @functions) }
  }

pub fn CallGraph.new(linked: Linked) -> CallGraph {
  claim identical(result.hooks, linked.hooks)
  claim are_listed(result.functions, :anyone, linked.sources, linked.sources.size)

  hooks = linked.hooks[..]
  functions = linked.functions_by(:anyone)
  stops = stops_by_name(hooks, functions)
  calls = hooks.map(each => called_by(each.hook.body, stops))
    + functions.map(each => called_by(each.body, stops))
  labels = hooks.map(each => each.label()) + functions.map(each => linked.label_of(each))
  CallGraph { hooks, functions, labels, calls }
}

fn stops_by_name(hooks: [LinkedHook], functions: [read Function]) -> Map<Text, Size> {
  proved require have_own_names(functions)
  claim every at, function in functions { result.get(function.name.text) == hooks.size + at }
  claim every name, stop in result {
    0 <= stop - hooks.size < functions.size and functions[stop - hooks.size].name.text == name
  }

  var stops = Map<Text, Size>()
  for at, function in functions { stops[function.name.text] = hooks.size + at }
  stops
}

// A built-in is no stop. The rest are in the order they were loaded, which decides among routes
// that are equally short.
fn called_by(body: Block, stops: Map<Text, Size>) -> List<Size> {
  claim every to: Size {
    result.has(to) == any name, stop in stops { stop == to and is_in_block(:call(name), body) }
  }

  names = callees.of(body).names
  var called = List<Size>()
  for name in names {
    invariant every to: Size {
      called.has(to)
        == any done, stop in stops { stop == to and names.has(done) and not _rest.has(done) }
    }

    if stops.get(name) is some(stop) { called.push(stop) }
  }

  called.sort()
  called
}

pub fn CallGraph.size(self) -> Size { @calls.size }

// `at` is a position among the functions.
pub fn CallGraph.stop_of(self, at: Size) -> Size { @hooks.size + at }

pub fn CallGraph.hook_at(self, stop: Size) -> read LinkedHook? { @hooks.get(stop) }

// What messages call it.
pub fn CallGraph.label(self, stop: Size) -> Str { @labels[stop] }

// For each stop, those that it leads to: first any hooks that are on it, and then what it calls.
pub fn CallGraph.links(self, hooks_on: HooksOn) -> List<List<Size>> {
  proved require are_hooks(hooks_on, @hooks)
  claim are_links(result, @hooks, @functions, hooks_on)

  var links = copy @calls
  for at, function in @functions {
    ids = hooks_on.get(function.name.text) else continue
    links[@stop_of(at)] = ids + @calls[@stop_of(at)]
  }

  links
}
