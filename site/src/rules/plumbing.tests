import ./samples { hut, hut_temperatures, narrow, wide }

expect is_balanced(hut(), hut_temperatures)
expect not is_balanced(hut(), hut_temperatures[..5])

test "a wide pipe counts twice" {
  expect not is_balanced(hut(), [70, 10, 70, 40, 40, 40])
  expect is_balanced(hut(), [10, 70, 10, 40, 50, 45])
}

test "an inlet is never lukewarm" { expect not is_balanced(hut(), [40, 40, 40, 40, 40, 40]) }

test "an average is never rounded" {
  nodes = hut() + [Node { row: 3, column: 1, feeds: [wide(3), narrow(5)] }]
  expect not is_balanced(nodes, hut_temperatures + [each(38, 39)])
}

expect name_of(0) == "A" and name_of(8) == "J" and name_of(23) == "Z"
