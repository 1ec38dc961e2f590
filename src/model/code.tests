// The model's own tree for the bodies of hooks and functions, and how it's written as source.

pub type Term =
  | word(Text)  // No two in a world are alike, so a value shows where it came from.
  | variable(Text)
  | hooked
  | call(Text, List<Term>)
  | proceed(List<Term>)
  | same(Term, Term)  // These two put a term under each kind of operator.
  | minus_length(Term)

pub type Step =
  | show(List<Term>)
  | declare(Text, Term)
  | assign(Text, Term)
  | run(Term)
  | give_back(Term?)
  | choose(List<Arm>, otherwise: List<Step>)
  | repeat(Arm)

// Its term is worked out, and then it's taken if the world's next coin is heads. The coins run out,
// so every loop ends.
pub data Arm { term: Term, steps: List<Step> }

pub fn coin_source(coins: [Bool]) -> List<Text> {
  faces = coins.map(is_heads => if is_heads { "H" } else { "T" }).join("")
  [
    "var tossed = 0",
    "fn coin(ignored) \{",
    "  tossed = tossed + 1",
    "  return tossed <= {coins.size} and slice(\"{faces}\", tossed - 1, tossed) == \"H\"",
    "}",
  ]
}

// Each step and each closing brace has a line to itself.
pub fn block_source(heading: Str, steps: [Step]) -> List<Text> { opened(heading, steps) + ["}"] }

// What's called is among these with its parenthesis, so it can be found without walking the tree.
pub fn words_in(steps: [Step]) -> Set<Text> {
  source = block_source("", steps).join(" ").replace("(", "( ").replace("-", " ")
  Set.of(source.words().map(word => "{word}"))
}

fn opened(heading: Str, steps: [Step]) -> List<Text> {
  var lines: List<Text> = ["{heading} \{"]
  for step in steps { lines.append(step_source(step).map(line => "  {line}")) }
  lines
}

fn step_source(step: Step) -> List<Text> {
  match step {
    :show(terms) => ["print({listed(terms)})"]
    :declare(name, term) => ["var {name} = {spelled(term)}"]
    :assign(name, term) => ["{name} = {spelled(term)}"]
    :run(term) => [spelled(term)]
    :give_back(some(term)) => ["return {spelled(term)}"]
    :give_back(none) => ["return"]
    :repeat(arm) => block_source("while coin({spelled(arm.term)})", arm.steps)
    :choose(arms, otherwise) => {
      var lines = List<Text>()
      for at, arm in arms {
        keyword = if at == 0 { "if" } else { "} else if" }
        lines.append(opened("{keyword} coin({spelled(arm.term)})", arm.steps))
      }

      lines + if otherwise.is_empty() { ["}"] } else { block_source("} else", otherwise) }
    }
  }
}

fn listed(terms: [Term]) -> Text { terms.map(term => spelled(term)).join(", ") }

fn spelled(term: Term) -> Text {
  match term {
    :word(word) => "\"{word}\""
    :variable(name) => name
    :hooked => "hooked"
    :call(name, arguments) => "{name}({listed(arguments)})"
    :proceed(arguments) => "proceed({listed(arguments)})"
    :same(left, right) => "(not {spelled(left)} != {spelled(right)})"
    :minus_length(inner) => "-length(text({spelled(inner)}))"
  }
}
