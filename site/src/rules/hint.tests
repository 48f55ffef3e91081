import ./building { Address, Building }
import ./generator { puzzle_at }
import ./samples { hut_puzzle }
import ./sheet { Sheet }

fn chain_for(puzzle: Puzzle, grid: [Int?]) -> List<Step> {
  some(:chain(steps)) = hint_for(puzzle, grid, Map()) else panic("there's no chain")
  steps
}

fn follow_hints(puzzle: Puzzle, edit grid: List<Int?>) {
  while grid.has(none) {
    steps = chain_for(puzzle, grid)
    last = steps[steps.size - 1]
    expect grid[last.target()] is none and last.after.is_exact()
    expect steps.all(step => step.after != step.before[step.target()])
    grid[last.target()] = last.after.span.low
  }
}

expect hint_for(hut_puzzle(), [70, 70, none, none, none, 35], Map()) == :mistake(1)
expect hint_for(hut_puzzle(), [70, 10, 70, 40, 30, 35], Map()) is none

test "plain arithmetic is offered before any cleverer reasoning" {
  steps = chain_for(hut_puzzle(), [none, none, none, none, 30, 35])
  expect steps.map(step => (step.target(), step.after.temperatures)) == [(3, [40])]
  expect answer_of(steps) == Answer { at: 3, temperature: 40 }
}

// The hint for the hut, with these notes on D and E, whose temperatures are 40° and 30°.
fn hut_hint(grid: [Int?], on_d: Str, on_e: Str) -> Hint? {
  var work = Sheet {}
  work.notes[4] = on_e
  work.notes[3] = on_d
  hint_for(hut_puzzle(), grid, work.shortlists(grid))
}

test "a wrong mark comes first, then a wrong shortlist, then a shortlist of one, each by letter" {
  empty = hut_puzzle().thermometers
  expect hut_hint([none, none, none, none, 31, 35], "41", "") == :mistake(4)
  expect hut_hint(empty, "odd", "odd") == :wrong_note(3)
  expect hut_hint(empty, "40", "29 31") == :wrong_note(4)
  expect hut_hint(empty, "40", "30") == :lone_note(Answer { at: 3, temperature: 40 })
  expect hut_hint(empty, "40 41", "29-31 even") == :lone_note(Answer { at: 4, temperature: 30 })
}

test "a jotting, or a note under a mark, counts for nothing" {
  grid: List<Int?> = [none, none, none, 40, none, 35]
  expect hut_hint(grid, each("41", "40"), "31?") == hint_for(hut_puzzle(), grid, Map())
}

// The page has no field for these, but a save could have them.
test "a note on an inlet is read with its two temperatures, and one off the grid isn't read" {
  var work = Sheet {}
  for at in [-1, 1, 5, 99] { work.notes[at] = "10-20" }

  grid = hut_puzzle().thermometers
  expect hint_for(hut_puzzle(), grid, work.shortlists(grid))
    == :lone_note(Answer { at: 1, temperature: 10 })
}

pub fn is_solved_by_hints(puzzle: Puzzle) -> Bool {
  var grid = copy puzzle.thermometers
  follow_hints(puzzle, edit grid)
  grid == puzzle.solution.map(it => some(it))
}

expect is_solved_by_hints(puzzle_at(Address { building: each(Building.all), number: each(1..6) }))

test "hints carry on from any right marks" (address: Address, guessed: List<u8>) {
  set_time_limit(120s)
  puzzle = puzzle_at(address)
  var grid = copy puzzle.thermometers
  for guess in guessed { grid[guess % grid.size] = puzzle.solution[guess % grid.size] }

  follow_hints(puzzle, edit grid)
  expect grid == puzzle.solution.map(it => some(it))
}

// The easiest chain from this note has 11 steps, and the one without it has 8.
test "a shortlist never makes a hint longer" {
  puzzle = puzzle_at(Address { building: :tower, number: 30 })
  var work = Sheet {}
  work.notes[16] = "45-70"
  grid = puzzle.thermometers
  some(:chain(steps)) = hint_for(puzzle, grid, work.shortlists(grid)) else panic("there's no chain")
  expect steps.size <= 8 and chain_for(puzzle, grid).size == 8
  expect steps[0].before[16].span == span.between(45, 70)
}
