// Spots a hook that seems to be on several layers of a function that was woven before, and so would
// run several times a call. Nobody can be sure which functions are layers, so this goes by names.
import ../linker { LinkedHook }
import ../problem { Problem }
import ./tally { Tally }

// `hosts` name the functions that the hook is on, in the order they were loaded.
pub fn warning(linked: LinkedHook, hosts: [Str]) -> Problem? {
  names = Set.of(hosts)
  sizes = Set.of(hosts.map(name => name.size))
  var pairs = Tally.new<(Str, Str)>()
  for name in hosts {
    if base_of(name, names, sizes) is some(base) { pairs.add((base, name)) }
  }

  (base, layer) = try pairs.first
  var message = "the hook {linked.label()} is on both {base} and {layer}, "
  message.add("which looks like a woven layer of it{pairs.and_more()}")
  linked.warning(message)
}

// Returns the shortest of the names that this one looks like a layer of. `sizes` are theirs, and
// save looking up every start of a long run of underscores.
fn base_of(name: Str, names: Set<Str>, sizes: Set<Int>) -> Str? {
  for size in 1..name.size - 1 {
    if name[size] == '_' and name[size + 1] == '_' and sizes.has(size) and names.has(name[..size]) {
      return name[..size]
    }
  }

  none
}
