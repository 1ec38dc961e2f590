// Warns of requests that do less than they say.
import ../linker { LinkedHook }
import ../matching { Matches }
import ../ordering { Member, Request }
import ../origins { Origin }
import ../problem { Problem }
import ../requests { Requests }
import ../syntax { Function }
import ./tally { Tally }

// A function that has hooks, with those in the order they were loaded.
data Host { name: Str, members: List<Member> }

// On this function, a request's first side has only after hooks, and so starts late. The numbers
// are the ids of a hook from each side.
data LateStart { function: Str, first: Size, second: Size }

pub fn flag_unloaded(requests: Requests, edit warnings: List<Problem>) {
  claim (old warnings).is_prefix_of(warnings)

  for each in requests.unloaded {
    warnings.push(no_effect(each.origin, "{each.side} isn't loaded"))
  }
}

// `functions` are the core's. Call this once they've all been nested.
pub fn flag(
  requests: Requests,
  functions: [read Function],
  matches: Matches,
  edit warnings: List<Problem>,
) {
  claim (old warnings).is_prefix_of(warnings)

  if requests.list.is_empty() { return }
  var hosts = List<Host>()
  for function in functions {
    ids = matches.get(function.name.text) else continue
    hosts.push(Host { name: function.name.text, members: requests.members_of(ids) })
  }

  for at, request in requests.list {
    origin = requests.origins[at]
    warning = late_warning(request, origin, hosts, requests.hooks)
      else effect_warning(request, origin, hosts)
      else continue
    warnings.push(warning)
  }
}

fn late_warning(request: Request, origin: Origin, hosts: [Host], hooks: [LinkedHook]) -> Problem? {
  // If this one started late anywhere, it would have been refused.
  if request.names_two_hooks() { return none }

  var starts = Tally.new<LateStart>()
  for host in hosts {
    (a, b) = request.late_pair(host.members) else continue
    starts.add(LateStart {
      function: host.name,
      first: host.members[a].hook,
      second: host.members[b].hook,
    })
  }

  late = try starts.first
  var message = "despite {origin.quote()}, {hooks[late.second].label()} starts before "
  message.add("the after hook {hooks[late.first].label()} on {late.function}{starts.and_more()}")
  origin.problem(message)
}

fn effect_warning(request: Request, origin: Origin, hosts: [Host]) -> Problem? {
  var reason: Str = "they share no function"
  for host in hosts {
    match request.effect_on(host.members) {
      :orders => return none
      :orders_nothing =>
        reason = "after hooks start last however they nest, so use `outside` or `inside`"
      :meets_nothing => {}
    }
  }

  no_effect(origin, reason)
}

fn no_effect(origin: Origin, reason: Str) -> Problem {
  origin.problem("{origin.quote()} has no effect: {reason}")
}
