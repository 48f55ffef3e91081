import ./algebra { is_sum_of }
import ./building { Address, Building }
import ./generator { puzzle_at }
import ./samples { hut }

expect average_text(hut(), [none, none, none, none, none, 35], 4) == "E = (2×B + C) ÷ 3"
expect average_text(hut(), [none, 10, none, none, 30, 35], 4) == "30 = (2×10 + C) ÷ 3"

expect sum_text([Term { at: 2, times: 3 }, Term { at: 0, times: -2 }], [70, none, none])
  == "3×C − 2×70"

test "each sum in a real puzzle is its junction's own, however much is filled in" {
  puzzle = puzzle_at(Address { building: each(Building.all), number: each(1..6) })
  var grid = copy puzzle.thermometers
  for filled, temperature in puzzle.solution {
    grid[filled] = temperature
    for at, node in puzzle.nodes {
      if node.is_inlet() { continue }
      expect is_sum_of(average_text(puzzle.nodes, grid, at), at, puzzle.nodes, grid)
    }
  }
}
