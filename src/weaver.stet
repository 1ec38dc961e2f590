// Puts the sources together as one plain program.
part proofs/weaver

import ./busy
import ./call_graph { CallGraph }
import ./layers { calls_in_turn, has_fresh_names, wrap }
import ./linker { Linked }
import ./matching { Matches }
import ./names { Names }
import ./outlines { outline }
import ./problem { Problem }
import ./replacers { Nestings }
import ./requests { Requests }
import ./rules/linking { calls_only }
import ./rules/nesting { calls, is_wrapped, name_at, name_of, stages_of }
import ./rules/patterns { are_all_on }
import ./rules/program {
  are_layers, declares_flags, flags_strays, has_distinct_functions, has_globals, has_no_loose_end,
  has_one_way_in, has_woven, is_made_up, is_nested_right, is_woven_at, lets_through,
}
import ./rules/replacing { is_outline, may_cut_off, outline_size }
import ./rules/routes as route_rules { are_hooks }
import ./syntax { Function, Source }
import ./warnings/losses
import ./warnings/mismatches
import ./warnings/ring
import ./warnings/routes
import ./warnings/weak_requests
import ./woven { Credit, Definition }

pub fn weave(linked: Linked, edit warnings: List<Problem>) -> List<Definition> {
  claim if succeeds {
    every source in linked.sources {
      every function in source.functions { has_woven(result, function, source, linked) }
    }
  }

  claim if succeeds {
    has_distinct_functions(result) and has_one_way_in(result, linked)
  }

  claim if succeeds {
    every source in linked.sources { has_globals(result, source) }
  }

  claim if succeeds { has_no_loose_end(result, linked) }
  claim if succeeds { declares_flags(result, linked.hooks) }
  claim flags_strays(warnings, linked)

  core = linked.functions_by(:core)
  (matches, reaches) = matching.match_hooks(linked.hooks, core)
  mismatches.flag(linked.hooks, reaches, core, edit warnings)

  graph = CallGraph(linked)
  routes.flag(graph, matches, edit warnings)

  requests = Requests.gather(linked)
  weak_requests.flag_unloaded(requests, edit warnings)
  nestings = nest_all(matches, requests, linked)
  cutoffs = replacers.find_cutoffs(graph, nestings)

  var program = busy.declare_flags(linked.hooks), names = copy linked.names
  for file, source in linked.sources {
    invariant is_sound(program, names, linked, file, 0)

    credit = Credit { owner: source.owner(), file: source.file }
    globals = source.globals.map(global => Definition { credit, content: :global(global) })
    program.append(globals)
    for count, function in source.functions {
      invariant is_sound(program, names, linked, file, count)

      nesting = nestings.get(function.name.text) else []
      cutoff = cutoffs.get(function.name.text)
      comments = outline(function.name, credit, nesting, cutoff, linked.hooks)
      program.append(comments)

      spec before = names
      layers = wrap(function, credit, nesting, cutoff, linked.hooks, edit names)
      proof wraps_soundly(layers, nesting, cutoff, function, credit, before, names, linked)
      proof adds_layers(program, layers, nesting, cutoff, before, names, linked, file, count)
      program.append(layers)
    }
  }

  weak_requests.flag(requests, core, matches, edit warnings)
  ring.flag(requests, edit warnings)
  losses.flag(linked.hooks, nestings, cutoffs, edit warnings)
  program
}

// What's shut off on one function can depend on any other's nesting, so those all come first.
fn nest_all(matches: Matches, requests: Requests, linked: Linked) -> Nestings {
  proved require is_ready(requests, matches, linked)
  claim if succeeds { are_nested(result, linked, linked.sources.size, 0) }

  var nestings = Nestings()
  for file, source in linked.sources {
    invariant are_nested(nestings, linked, file, 0)

    for count, function in source.functions {
      invariant are_nested(nestings, linked, file, count)

      nesting = nesting_of(function, source, matches, requests, linked)
      if not nesting.is_empty() { nestings[function.name.text] = nesting }
    }
  }

  nestings
}

fn nesting_of(
  function: Function,
  source: Source,
  matches: Matches,
  requests: Requests,
  linked: Linked,
) -> List<Size> {
  proved require is_ready(requests, matches, linked)
    and linked.sources.has(source)
    and source.functions.has(function)
  claim if succeeds {
    if source.plugin is none {
      is_nested_right(result, function, linked)
    } else {
      result.is_empty()
    }
  }

  ids = matches.get(function.name.text) else return []
  requests.nest(function.name.text, ids)
}
