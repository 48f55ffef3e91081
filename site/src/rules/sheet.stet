// What the player has written, and how it's judged.
import json { Json }
import ./plumbing { Node, Temperature, is_balanced }
import ./puzzle { Puzzle, has_one_solution }

// Notes are the player's own jottings, and are never judged.
pub data Sheet { marks: Map<Int, Temperature> = Map(), notes: Map<Int, Text> = Map() }
Sheet is Json

// What the grid shows at each node. A pencil mark never covers a thermometer.
pub fn Sheet.grid(self, puzzle: Puzzle) -> List<Int?> {
  claim result.size == puzzle.nodes.size
  claim every at, reading in puzzle.thermometers { reading is none or result[at] == reading }

  List.filled_by(puzzle.nodes.size, at => match puzzle.thermometers[at] {
    some(reading) => some(reading)
    none => @marks.get(at).map(mark => Int(mark))
  })
}

// A full grid is judged by the law and the thermometers, as the player would judge it.
pub fn is_finished(puzzle: Puzzle, grid: [Int?]) -> Bool {
  claim result
    == (grid.size == puzzle.solution.size
      and every at, shown in grid { shown == puzzle.solution[at] })

  if grid.size != puzzle.nodes.size or grid.has(none) { return false }
  answer = grid.map(shown => shown else panic("the grid is full"))
  fits = is_balanced(puzzle.nodes, answer)
    and every at, reading in puzzle.thermometers { reading is none or reading == answer[at] }

  // Whatever fits is the solution, since there's only one.
  prove if fits { answer == puzzle.solution } by { has_one_solution(puzzle, answer) }
  fits
}

pub type Verdict = open | balanced | leaking

// Whether the numbers round a junction add up. It never looks at the solution, so it gives nothing
// away.
pub fn verdict_at(nodes: [Node], grid: [Int?], at: Int) -> Verdict {
  if nodes[at].is_inlet() { return :open }
  temperature = grid[at] else return :open
  var sum = 0
  for pipe in nodes[at].feeds {
    sum += pipe.width.weight * (grid[pipe.from] else return :open)
  }

  if sum == nodes[at].total_weight() * temperature { :balanced } else { :leaking }
}
