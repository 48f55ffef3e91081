import test_tabs { css, open_tab }
import ./tests/helpers/player { dial, figure, pencil }

with test_tabs

test "a note stays with its own junction, through a reload" {
  tab = open_tab("/")
  tab.click(dial("E"))
  tab.type("Note", "10 30 50")
  tab.click(dial("F"))
  expect tab.value("Note") == ""
  tab.reload()
  expect tab.texts(css(".note")) == ["10 30 50"] and tab.has_text(dial("E"), "10 30 50")
}

test "keys that are pressed in a note don't reach the grid" {
  tab = open_tab("/")
  tab.click(dial("E"))
  tab.press("n")
  expect tab.is_focused("Note")
  for key in ["3", "0", "h", "enter"] { tab.press(key) }

  expect figure(tab, "E") == "?" and tab.is_focused(dial("E"))
}

test "a mark covers a note, and Erase takes the mark first" {
  tab = open_tab("/")
  tab.click(dial("E"))
  tab.type("Note", "even")
  tab.press("enter")
  pencil(tab, "E", "30")
  expect tab.count(css(".note")) == 0
  tab.click("Erase")
  expect tab.texts(css(".note")) == ["10 12 … 70"] and tab.value("Note") == "even"
  tab.click("Erase")
  expect tab.count(css(".note")) == 0 and tab.value("Note") == ""
}
