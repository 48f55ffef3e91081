import codec
import sha256
import ./by_hand { fill_by_hand }
import ./water_model { run_water }

pub fn answers_by_trial(made: Puzzle) -> List<List<Int>> {
  settings = 2.pow(made.nodes.count(node => node.feeds.is_empty()))
  var answers = List<List<Int>>()
  for hot_inlets in 0..settings {
    water = run_water(made.nodes, hot_inlets) else continue
    if every at, reading in made.thermometers { reading is none or reading == water[at] } {
      answers.push(water)
    }
  }

  answers
}

test "trying every setting of the inlets finds just the puzzle's solution" {
  made = puzzle_at(Address { building: each(Building.all), number: each(1, 2, 3, 4, 5, 6, 9999) })
  expect answers_by_trial(made) == [made.solution]
}

test "a puzzle has no spare thermometer, and is as hard as its building says" {
  building = each(Building.all)
  made = puzzle_at(Address { building, number: each(1..4) })
  expect not solver.can_fill(made.nodes, made.thermometers, building.reach - 1)

  var thinned = copy made
  for at in 0..made.nodes.size { thinned.remove_if_spare(at) }

  expect thinned.thermometers == made.thermometers
}

// Range and divisibility fill the puzzle, but not with less depth, or with any thermometer gone.
pub fn check_by_hand(made: Puzzle, depth: Int) {
  expect fill_by_hand(made.nodes, made.thermometers, depth) == made.solution.map(it => some(it))
  expect fill_by_hand(made.nodes, made.thermometers, depth - 1).has(none)
  for at, reading in made.thermometers {
    if reading is none { continue }
    var fewer = copy made.thermometers
    fewer[at] = none
    expect fill_by_hand(made.nodes, fewer, depth).has(none)
  }
}

test "a puzzle can be filled by hand, with just its thermometers and its building's depth" {
  set_time_limit(120s)
  (building, depth) = each((Building.cottage, 1), (:guesthouse, 2), (:hotel, 3), (:tower, 4))
  check_by_hand(puzzle_at(Address { building, number: each(1..26) }), depth)
}

test "every pipe leads to a shower, and the bathers are a mix of scalded and shivering" {
  made = puzzle_at(Address { building: each(Building.all), number: each(1..4) })
  for at in 0..made.nodes.size {
    expect made.showers().has(at) or made.nodes.any(node => node.is_fed_by(at))
  }

  showers = made.showers().map(at => made.solution[at])
  expect showers.any(it => it < 40) and showers.any(it => it > 40) and not showers.has(40)
}

// Links and saved games name a puzzle by its address, so an address has to keep its puzzle.
test "an address always gives the same puzzle" {
  expect puzzle_at(Address {}).solution == [10, 70, 10, 70, 30, 50, 40, 20, 60, 25, 55]
  tower = puzzle_at(Address { building: :tower, number: 3 })
  expect tower.solution[18..] == [15, 22, 35, 53, 65]
  expect tower.thermometers[18..] == [none, 22, none, none, 65]
}

// Sums up the pipes and thermometers of a building's first hundred puzzles.
fn fingerprint(building: Building) -> Text {
  var text = ""
  for number in 1..=100 {
    made = puzzle_at(Address { building, number })
    for at, node in made.nodes {
      feeds = node.feeds.map(pipe => "{pipe.from} {pipe.width.name}").join(" ")
      text.add("{node.row} {node.column} {made.thermometers[at] else 0} {feeds}\n")
    }
  }

  codec.hex(sha256.sha256(text)[..6])
}

test "the first hundred puzzles of each building are those that players have marks on" {
  set_time_limit(120s)
  expect Building.all.map(fingerprint)
    == ["1c2f8178e27d", "69651e0ba3dd", "cc428b4f3a53", "c475ee3aed7f"]
}
