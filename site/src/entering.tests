// Enter ends a number or a note. On a French keyboard, Shift is often still down from the digits.
import test_tabs { BrowserTab, css, open_tab, wait }
import ./player { dial, figure, pencil, pick, tag }

with test_tabs

test "Shift+Enter leaves an inlet's number, ends a note, and turns no tap" {
  tab = open_tab("/")
  for (letter, digits) in [("A", "10"), ("B", "70")] {
    pencil(tab, letter, digits)
    tab.press("shift+enter")
    expect figure(tab, letter) == "{digits}°"
  }

  pick(tab, "E")
  tab.type("Note", "30")
  tab.press("shift+enter")
  expect tag(tab, "E") == "30" and tab.is_focused(dial("E"))

  for mark in "C10 D70 E30 F50 G40 J60 K25".words() { pencil(tab, mark[..1], mark[1..]) }

  for key in ["up", "up", "left", "left", "left"] { tab.press(key) }

  expect tab.is_focused(dial("A"))
  tab.press("shift+enter")
  wait(5s)
  expect ["A", "E", "H"].map(letter => figure(tab, letter)) == ["10°", "30°", "20°"]
  expect tab.texts(css(".caption")) == List<Text>.filled(4, "just right")
  tab.press("space")
  expect figure(tab, "A") == "70°"
}
