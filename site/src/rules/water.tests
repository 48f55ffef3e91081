import ./building { Address, Building }
import ./generator { puzzle_at }
import ./puzzle { Puzzle }
import ./samples { hut, hut_temperatures, narrow, wide }
import ./water_model { run_water }

expect after_turning(hut(), hut_temperatures, 0) == :whole([10, 10, 70, 10, 30, 20])
expect after_turning(hut(), hut_temperatures, 2) == :whole([70, 10, 10, 40, 10, 25])

test "a turn that would leave a fraction is refused, and never rounded" {
  // Turning A makes G (2×40 + 55) ÷ 3, and turning B would make it (2×40 + 35) ÷ 3.
  nodes = hut() + [Node { row: 3, column: 1, feeds: [wide(3), narrow(5)] }]
  expect after_turning(nodes, [70, 70, 70, 70, 70, 70, 70], 0)
    == :whole([10, 70, 70, 40, 70, 55, 45])
  expect after_turning(nodes, [70, 70, 70, 70, 70, 70, 70], 1) == :fraction(6)
}

// Turns each inlet from each setting that gives whole numbers, and compares with a model.
pub fn check_every_turn(puzzle: Puzzle) {
  nodes = puzzle.nodes
  inlets = List.filled_by(nodes.size, at => at).filter(at => nodes[at].feeds.is_empty())
  settings = List.filled_by(2.pow(inlets.size), hot_inlets => run_water(nodes, hot_inlets))
  expect settings.has(puzzle.solution)
  for hot_inlets, setting in settings {
    before = setting else continue
    expect can_any_turn(nodes, before)
      == any place in 0..inlets.size { settings[hot_inlets ^ 2.pow(place)] is not none }
    for place, inlet in inlets {
      turned = hot_inlets ^ 2.pow(place)
      match after_turning(nodes, before, inlet) {
        :whole(after) => expect settings[turned] == after
        :fraction(at) => {
          expect run_water(nodes[..at], turned) is not none
          expect run_water(nodes[..at + 1], turned) is none
        }
      }
    }
  }
}

test "every turn from every setting gives the model's water, or its first fraction" {
  set_time_limit(120s)
  check_every_turn(puzzle_at(Address { building: each(Building.all), number: each(1..6) }))
}
