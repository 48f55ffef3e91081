// The example in README.md.
import test_tabs { css, open_tab }
import ./helpers/player { dial, pencil, pencil_marks, sign }

with test_tabs

test "the first moves of Cottage No. 1 work as README.md shows them" {
  set_time_limit(120s)
  tab = open_tab("/")
  expect sign(tab) == "Cottage No. 1" and tab.texts(css(".sum")) == ["20 = (A + E) ÷ 2"]
  tab.click(dial("A"))
  tab.click("Cold 10°")

  pencil(tab, "E", "40")
  expect tab.texts(css(".dial.leaking .letter")) == ["H"] and tab.is_visible("leaks")
  pencil(tab, "E", "30")
  expect tab.texts(css(".balanced .sum")) == ["20 = (10 + 30) ÷ 2"]
  expect tab.texts(css(".sum"))[0] == "30 = (2×10 + B) ÷ 3"
  tab.click(dial("B"))
  tab.click("Hot 70°")

  tab.click("Hint")
  expect tab.texts(css(".advice h2")) == ["You can work out D"]
  tab.click("Show me how")
  expect tab.has_text(css(".advice"), "D runs hot")
  tab.click("Pencil in 70°")

  pencil_marks(tab, "G40 C10 F50 J60 K25")
  expect tab.is_visible("The water's on!")
}
