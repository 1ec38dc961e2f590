// How messages quote a request, and say where it is.
import ./problem { Problem }
import ./syntax { Order }

// Where a request was written.
pub data Origin { file: Str, order: read Order }

pub fn Origin.first_side(self) -> Text {
  if @order.relation is :before | :outside { @order.left } else { @order.right }
}

pub fn Origin.quote(self) -> Text {
  "`order {@order.left} {@order.relation.name} {@order.right}`"
}

pub fn Origin.cite(self) -> Text { "{@quote()} at {@file}:{@order.line}" }

pub fn Origin.problem(self, message: Str) -> Problem {
  Problem { file: @file, line: @order.line, message }
}

// Each of `steps` gets a line of its own, below the heading and the names that go round.
pub fn Origin.cycle(self, heading: Str, names: [Text], steps: [Text]) -> Problem {
  var message = "{heading}: {names.join(" -> ")} -> {names[0]}"
  for step in steps { message.add("\n  {step}") }
  @problem(message)
}
