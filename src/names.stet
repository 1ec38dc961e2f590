// Hands out names that nobody else has.

pub type Names { pub readonly taken: Set<Text> }

pub fn Names.new(take taken: Set<Text>) -> Names { Names { taken } }

pub fn Names.reserve(edit self, name: Str) { @taken.add(name) }

// Returns the wanted name if it's free, and otherwise that name with a number after it.
pub fn Names.fresh(edit self, wanted: Str) -> Text {
  claim not (old @taken).has(result)
  claim every name: Text {
    @taken.has(name) == (name == result or (old @taken).has(name))
  }

  claim if not (old @taken).has(wanted) { result == wanted }
  claim wanted.bytes.is_prefix_of(result.bytes)

  var name: Text = wanted, attempt = 1
  while @taken.has(name) {
    attempt += 1
    name = "{wanted}_{attempt}"
  }

  @taken.add(name)
  name
}

test "a name that's taken gets a number" {
  var names = Names(Set.of(["a", "a_2"].map(name => "{name}")))
  expect names.fresh("a") == "a_3"
  expect names.fresh("a") == "a_4"
  expect names.fresh("b") == "b"
}
