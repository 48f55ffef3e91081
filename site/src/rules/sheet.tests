import ./samples { hut, hut_puzzle, narrow, wide }

test "a grid has the thermometers and the marks, and ignores marks that are out of place" {
  var sheet = Sheet {}
  sheet.marks[0] = 70
  sheet.marks[5] = 11
  sheet.marks[99] = 12
  expect sheet.grid(hut_puzzle()) == [70, none, none, none, none, 35]
}

expect is_finished(hut_puzzle(), [70, 10, 70, 40, 30, 35])
expect not is_finished(hut_puzzle(), [none, 10, 70, 40, 30, 35])
expect not is_finished(hut_puzzle(), [70, 10, 70, 30, 40, 35])

test "a grid that balances but defies a thermometer isn't finished" {
  expect not is_finished(hut_puzzle(), [10, 70, 10, 40, 50, 45])
}

test "a junction is judged once it and all its feeds are filled in" {
  expect verdict_at(hut(), [none, 10, none, none, 30, 35], 4) == :open
  expect verdict_at(hut(), [none, 10, 70, none, none, 35], 4) == :open
  expect verdict_at(hut(), [none, 10, 70, none, 30, 35], 4) == :balanced
  expect verdict_at(hut(), [none, 10, 70, none, 40, 35], 4) == :leaking
}

test "wrong numbers that add up don't leak" {
  expect verdict_at(hut(), [none, 70, 10, none, 50, 35], 4) == :balanced
}

test "each of three feeds counts toward a verdict" {
  nodes = hut()[..5] + [Node { row: 2, column: 2, feeds: [narrow(3), narrow(1), wide(4)] }]
  expect verdict_at(nodes, [none, 10, none, 50, 30, 30], 5) == :balanced
  expect verdict_at(nodes, [none, 10, none, 50, 31, 30], 5) == :leaking
  expect verdict_at(nodes, [none, 10, none, 50, none, 30], 5) == :open
}
