// All that slow/every_puzzle.sh checks of each puzzle.
import ./building { Address, Building }
import ./explain { read_every_hint }
import ./generator { answers_by_trial, check_by_hand, puzzle_at }
import ./hint { is_solved_by_hints }
import ./note_taker { play_with_notes }
import ./water { check_every_turn }

fn audit(address: Address) {
  puzzle = puzzle_at(address)
  expect answers_by_trial(puzzle) == [puzzle.solution]
  check_by_hand(puzzle, address.building.reach)
  expect is_solved_by_hints(puzzle)
  read_every_hint(puzzle, puzzle.thermometers)
  play_with_notes(puzzle, address.number)
  check_every_turn(puzzle)

  // A bather is shown as under or over 40°, and either would be false at 40°.
  expect puzzle.showers().all(at => puzzle.solution[at] != 40)
}

expect audit(Address { building: each(Building.all), number: 5000 }) succeeds
