// However often something happens, it gets one warning, which names the first case and counts the
// rest.

pub type Tally<T> { pub readonly first: T? = none, more: Int = 0 }

pub fn Tally.new<T>() -> Tally<T> { Tally<T> {} }

pub fn Tally.add(edit self, take found: T) {
  if @first is none { @first = found } else { @more += 1 }
}

// This goes at the end of the warning.
pub fn Tally.and_more(self) -> Text {
  if @more > 0 { " (and {@more} more)" } else { "" }
}

test "a tally keeps the first case, and counts the others" {
  var tally = Tally.new<Int>()
  expect tally.first is none
  tally.add(7)
  expect tally.first == 7 and tally.and_more() == ""
  tally.add(8)
  tally.add(9)
  expect tally.first == 7 and tally.and_more() == " (and 2 more)"
}
