import ./samples { hut, hut_puzzle, hut_temperatures }

test "a puzzle starts with a thermometer on each junction, and on no inlet" {
  expect fully_metered(hut(), hut_temperatures, 1)?.thermometers == [none, none, none, 40, 30, 35]
}

test "wrong temperatures make no puzzle" {
  expect fully_metered(hut(), [70, 10, 70, 40, 30, 36], 2) is none
}

test "inlets that no thermometer can tell apart make no puzzle" {
  expect fully_metered(hut()[..4], hut_temperatures[..4], 2) is none
}

test "a thermometer stays if the grid can't be filled without it" {
  expect hut_puzzle().thermometers == [none, none, none, none, none, 35]
}

test "shorter reasoning needs more thermometers" {
  var puzzle = fully_metered(hut(), hut_temperatures, 1) else panic("the hut can be solved")
  for at in 0..6 { puzzle.remove_if_spare(at) }

  expect puzzle.thermometers == [none, none, none, none, 30, 35]
}

expect hut_puzzle().showers() == [5]
