// The sums that the selected dial is part of, and the junctions that don't add up.
import test_tabs { css, open_tab }
import ../rules/plumbing { name_of }
import ./helpers/player { dial, pencil, puzzle_named }

with test_tabs

test "a node's sums are listed, with the numbers that are known so far" {
  tab = open_tab("/")
  expect tab.texts(css(".sum")) == ["20 = (A + E) ÷ 2"]
  pencil(tab, "B", "70")
  expect tab.texts(css(".sums small")) == ["Feeds E", "Feeds F", "Feeds J"]
  expect tab.texts(css(".sum")) == ["E = (2×A + 70) ÷ 3", "F = (2×70 + C) ÷ 3", "J = (70 + F) ÷ 2"]
  tab.click(dial("F"))
  expect tab.texts(css(".sums small")) == ["Its average", "Feeds J"]
}

test "a junction leaks while its numbers don't add up" {
  tab = open_tab("/")
  pencil(tab, "E", "40")
  expect tab.count(css(".dial.leaking")) == 0
  pencil(tab, "A", "10")
  expect tab.texts(css(".dial.leaking .letter")) == ["H"]
  expect tab.name_of(dial("H")) == "Thermometer H, 20°, leaking"
  expect tab.texts(css(".leaking .sum")) == ["20 = (10 + 40) ÷ 2"]
  pencil(tab, "E", "30")
  expect tab.count(css(".leaking")) == 0
  expect tab.texts(css(".balanced .sum")) == ["20 = (10 + 30) ÷ 2"]
}

// In Tower No. 7, R feeds just V, which is (Q + 2L + 2R) / 5.
test "in a tower, right numbers never leak, and a wrong third feed does" {
  set_time_limit(120s)
  (tab, puzzle) = (open_tab("/?puzzle=tower-7"), puzzle_named("tower-7"))
  for at, temperature in puzzle.solution {
    if puzzle.has_thermometer(at) or name_of(at) == "R" { continue }
    pencil(tab, name_of(at), "{temperature}")
    expect tab.count(css(".leaking")) == 0
  }

  expect tab.count(css(".unknown")) == 1
  pencil(tab, "R", "11")
  expect tab.texts(css(".dial.leaking .letter")) == ["R", "V"]
  expect tab.texts(css(".sums .leaking small")) == ["Its average", "Feeds V"]
}
