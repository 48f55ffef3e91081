import ./building { Address }
import ./by_hand { fill_by_hand }
import ./generator { puzzle_at }
import ./samples { hut, hut_temperatures }

fn one_reading(at: Int, temperature: Int) -> List<Int?> {
  List.filled_by(6, other => if other == at { some(temperature) } else { none })
}

test "nothing follows from no thermometers" {
  expect known_count(fill(hut(), List<Int?>.filled(6, none), 9)) == 0
}

test "a wide pipe tells its two inlets apart" {
  expect fill(hut(), one_reading(4, 30), 1) == [none, 10, 70, none, 30, none]
}

test "two narrow pipes don't, and the solver doesn't guess" {
  expect fill(hut(), one_reading(3, 40), 9) == one_reading(3, 40)
}

test "the bottom thermometer gives everything away, to someone who looks across two junctions" {
  expect not can_fill(hut(), one_reading(5, 35), 1)
  expect can_fill(hut(), one_reading(5, 35), 2)
  expect fill(hut(), one_reading(5, 35), 2) == hut_temperatures.map(it => some(it))
}

test "a grid with two solutions can't be filled" {
  nodes = hut()[..4]
  expect not can_fill(nodes, [none, none, 70, 40], 9)
}

type Depth = Int where 0 <= it <= 5

test "the solver fills just what a person could" (
  address: Address,
  metered: List<u8>,
  depth: Depth,
) {
  set_time_limit(120s)
  puzzle = puzzle_at(address)
  var known = List<Int?>.filled(puzzle.nodes.size, none)
  for pick in metered {
    known[pick % known.size] = puzzle.solution[pick % known.size]
  }

  expect fill(puzzle.nodes, known, depth) == fill_by_hand(puzzle.nodes, known, depth)
}
