import ./building { Address, Building }
import ./generator { puzzle_at }
import ./samples { hut_puzzle }

fn chain_for(puzzle: Puzzle, grid: [Int?]) -> List<Step> {
  some(:chain(steps)) = hint_for(puzzle, grid) else panic("there's no chain")
  steps
}

fn follow_hints(puzzle: Puzzle, edit grid: List<Int?>) {
  while grid.has(none) {
    steps = chain_for(puzzle, grid)
    last = steps[steps.size - 1]
    expect grid[last.target()] is none and last.after.is_exact()
    expect steps.all(step => step.after != step.before[step.target()])
    grid[last.target()] = last.after.span.low
  }
}

expect hint_for(hut_puzzle(), [70, 70, none, none, none, 35]) == :mistake(1)
expect hint_for(hut_puzzle(), [70, 10, 70, 40, 30, 35]) is none

test "plain arithmetic is offered before any cleverer reasoning" {
  steps = chain_for(hut_puzzle(), [none, none, none, none, 30, 35])
  expect steps.map(step => (step.target(), step.after.temperatures)) == [(3, [40])]
  expect answer_of(steps) == Answer { at: 3, temperature: 40 }
}

pub fn is_solved_by_hints(puzzle: Puzzle) -> Bool {
  var grid = copy puzzle.thermometers
  follow_hints(puzzle, edit grid)
  grid == puzzle.solution.map(it => some(it))
}

expect is_solved_by_hints(puzzle_at(Address { building: each(Building.all), number: each(1..6) }))

test "hints carry on from any right marks" (address: Address, guessed: List<u8>) {
  set_time_limit(120s)
  puzzle = puzzle_at(address)
  var grid = copy puzzle.thermometers
  for guess in guessed { grid[guess % grid.size] = puzzle.solution[guess % grid.size] }

  follow_hints(puzzle, edit grid)
  expect grid == puzzle.solution.map(it => some(it))
}
