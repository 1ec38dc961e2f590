import random

fn shortest_in(take links: List<List<Size>>, start: Size) -> List<Size>? {
  Circuits(links).shortest(start)
}

expect shortest_in([[]], 0) is none
expect shortest_in([[0]], 0) == [0, 0]
expect shortest_in([[1], [2], [0]], 1) == [1, 2, 0, 1]
expect shortest_in([[1], [0, 2], [0]], 0) == [0, 1, 0]

// 0 leads into a circuit, and another leads to it, but it's on neither.
expect shortest_in([[1], [1], [0, 2]], 0) is none

// Works out all the nodes that are just so many steps away, for each number in turn.
fn fewest_steps(links: [List<Size>], start: Size) -> Int? {
  var reached: List<Size> = [start]
  for steps in 1..=links.size {
    reached = Set.of(reached.flat_map(node => copy links[node])).keys()
    if reached.has(start) { return steps }
  }

  none
}

test "a circuit is found just when there is one, and none is shorter" (seed: u64) {
  var rng = random.new(seed)
  count = 1 + rng.below(16)
  links = List.filled_by(count, _ => List.filled_by(rng.below(4), _ => Size(rng.below(count))))
  circuits = Circuits(links)
  for start in 0..count {
    found = circuits.shortest(start)
    expect found.map(circuit => circuit.size - 1) == fewest_steps(links, start)
    circuit = found else continue
    expect circuit.first() == start and circuit.last() == start
    for i in 1..circuit.size { expect links[circuit[i - 1]].has(circuit[i]) }
  }
}
