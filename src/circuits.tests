import random

fn shortest_in(take sources: List<List<Size>>, start: Size) -> List<Size>? {
  Circuits(sources).shortest(start)
}

expect shortest_in([[]], 0) is none
expect shortest_in([[0]], 0) == [0, 0]
expect shortest_in([[2], [0], [1]], 1) == [1, 2, 0, 1]
expect shortest_in([[2, 1], [0], [1]], 0) == [0, 1, 0]

// 0 leads into a circuit, and another leads to it, but it's on neither.
expect shortest_in([[2], [0, 1], [2]], 0) is none

// Works out all the nodes that are just so many steps away, for each number in turn.
fn fewest_steps(sources: [List<Size>], start: Size) -> Int? {
  var is_reached = List.filled_by(sources.size, node => node == start)
  for steps in 1..=sources.size {
    is_reached = sources.map(own => own.any(source => is_reached[source]))
    if is_reached[start] { return steps }
  }

  none
}

test "a circuit is found just when there is one, and none is shorter" (seed: u64) {
  var rng = random.new(seed)
  count = 1 + rng.below(16)
  sources = List.filled_by(count, _ => List.filled_by(rng.below(4), _ => Size(rng.below(count))))
  circuits = Circuits(sources)
  for start in 0..count {
    found = circuits.shortest(start)
    expect found.map(circuit => circuit.size - 1) == fewest_steps(sources, start)
    circuit = found else continue
    expect circuit.first() == start and circuit.last() == start
    for i in 1..circuit.size { expect sources[circuit[i]].has(circuit[i - 1]) }
  }
}
