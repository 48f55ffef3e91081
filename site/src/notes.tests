import test_tabs { css, open_tab }
import ./tests/helpers/player { dial, figure, pencil }

with test_tabs

test "a note stays with its own junction, through a reload" {
  tab = open_tab("/")
  tab.click(dial("E"))
  tab.type("Note", "10 30 50")
  tab.click(dial("F"))
  expect tab.value("Note") == ""
  tab.reload()
  expect tab.texts(css(".note")) == ["10 30 50"] and tab.has_text(dial("E"), "10 30 50")
}

test "keys that are pressed in a note don't reach the grid" {
  tab = open_tab("/")
  tab.click(dial("E"))
  tab.press("n")
  expect tab.is_focused("Note")
  for key in ["3", "0", "h", "enter"] { tab.press(key) }

  expect figure(tab, "E") == "?" and tab.is_focused(dial("E"))
}

test "a mark covers a note, and Erase takes the mark first" {
  tab = open_tab("/")
  tab.click(dial("E"))
  tab.type("Note", "even")
  tab.press("enter")
  pencil(tab, "E", "30")
  expect tab.count(css(".note")) == 0
  tab.click("Erase")
  expect tab.texts(css(".note")) == ["10 12 … 70"] and tab.value("Note") == "even"
  tab.click("Erase")
  expect tab.count(css(".note")) == 0 and tab.value("Note") == ""
}

test "a run of typing is undone as a whole" {
  tab = open_tab("/")
  pencil(tab, "F", "50")
  tab.click(dial("E"))
  for typed in ["o", "od", "odd"] { tab.type("Note", typed) }

  tab.click("Undo")
  expect tab.value("Note") == "" and figure(tab, "F") == "50°"
}

test "a note that's left, and then typed over, comes back with Undo" {
  tab = open_tab("/")
  tab.click(dial("E"))
  tab.type("Note", "10 30 50")
  tab.press("enter")
  tab.type("Note", "x")
  tab.click("Undo")
  expect tab.value("Note") == "10 30 50"
}

test "typing that starts by retyping the old note is still a step of its own" {
  tab = open_tab("/")
  tab.click(dial("E"))
  tab.type("Note", "3")
  pencil(tab, "F", "50")
  tab.click(dial("E"))
  tab.type("Note", "30")
  tab.click("Undo")
  expect tab.value("Note") == "3" and figure(tab, "F") == "50°"
}
