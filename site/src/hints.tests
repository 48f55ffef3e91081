import test_tabs { css, open_tab, role }
import ./player { dial, figure, pencil }

with test_tabs

test "a hint starts as a nudge, then explains, and then writes the number" {
  set_time_limit(120s)
  tab = open_tab("/")
  tab.click("Hint")
  expect tab.texts(css(".advice h2, .advice p"))
    == ["You can work out A", "Start with the pipes that meet at H. It takes 1 step."]
  expect tab.count(css(".glow[d$='L84 322']")) == 2 and tab.count(css(".finding")) == 0
  tab.click("Show me how")
  expect tab.texts(css(".working div")) == ["20 = (A + E) ÷ 2", "A = 40 − E"]
  expect tab.texts(css(".advice h2, .advice p")) == [
    "Range",
    "E is from 10° to 70°, so A is at most 30.",
    "An inlet is 10° or 70°, so A runs cold.",
  ]
  expect figure(tab, "A") == "?"

  // The number goes where the hint says, even if the player has wandered off and begun to type.
  pencil(tab, "F", "4")
  tab.click("Pencil in 10°")
  expect figure(tab, "A") == "10°" and figure(tab, "F") == "?" and tab.count(css(".advice")) == 0
  expect tab.is_focused("Hint")
}

test "a longer hint shows what it has found on the board" {
  set_time_limit(120s)
  tab = open_tab("/?puzzle=tower-3")
  for mark in "P70 T60 J40".words() { pencil(tab, mark[..1], mark[1..]) }

  for _ in 0..3 { tab.press("?") }

  // N = (D + 40) / 2, and 2R = 110 - Q - 2L.
  expect tab.texts(css(".advice h2")) == ["Range step 2 of 7"]
  expect tab.texts(css(".finding")) == ["25 55", "10–40"]
  expect tab.has_text(dial("N"), "25 55") and tab.has_text(dial("R"), "10–40")
  expect tab.count(css(".glow")) == 3 and tab.count(css(".glow[d$='L208 502']")) == 3
  tab.click("Previous step")
  expect tab.texts(css(".advice h2")) == ["Divisibility step 1 of 7"]
  expect tab.texts(css(".finding")) == ["25 55"]
  tab.click("Close the hint")
  expect tab.count(css(".advice, .finding")) == 0
}

test "a hint points out a wrong mark before it reasons from anything" {
  set_time_limit(120s)
  tab = open_tab("/")
  pencil(tab, "E", "30")
  pencil(tab, "G", "414")
  tab.click("Hint")
  expect tab.has_text(css(".advice p"), "at G can't fit")
  tab.click("Rub it out")
  expect figure(tab, "E") == "30°" and figure(tab, "G") == "?"
}

test "a hint closes when the grid or the puzzle changes" {
  set_time_limit(120s)
  tab = open_tab("/?puzzle=tower-3")
  pencil(tab, "P", "70")
  tab.click("Hint")
  tab.click("Show me how")
  match each(0..4) {
    0 => pencil(tab, "T", "60")
    1 => tab.click("Undo")
    2 => tab.press("escape")
    else => tab.click(role(:tab, "Cottage"))
  }

  expect tab.count(css(".advice, .finding")) == 0
}

test "hints alone turn the water on in every building" {
  set_time_limit(120s)
  tab = open_tab("/?puzzle={each("cottage", "guesthouse", "hotel", "tower")}-2")
  for _ in 0..tab.count(css(".unknown")) {
    tab.click("Hint")
    while tab.count(css(".advice")) > 0 { tab.click(css(".advice .primary")) }
  }

  expect tab.is_visible("The water's on!")
}
