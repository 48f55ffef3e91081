import test_tabs { open_tab }
import ./tests/helpers/player { dial, figure, pencil }

with test_tabs

test "a temperature is written from the keyboard or the keypad" {
  tab = open_tab("/")
  pencil(tab, "E", "3")
  expect figure(tab, "E") == "3_"
  tab.click("4")
  expect figure(tab, "E") == "34°"
  tab.click("Erase")
  expect figure(tab, "E") == "?"
}

test "half a number is dropped when the player moves on, and the old mark stays" {
  tab = open_tab("/")
  pencil(tab, "E", "304")
  pencil(tab, "F", "5")
  expect figure(tab, "E") == "30°" and figure(tab, "F") == "5_"
  pencil(tab, "E", "6")
  tab.press(each("backspace", "escape"))
  expect figure(tab, "E") == "30°"
}

test "an impossible temperature is refused, with the reason" {
  tab = open_tab("/")
  pencil(tab, "E", "30")
  pencil(tab, "E", each("71", "85", "05"))
  expect figure(tab, "E") == "30°"
  expect tab.is_visible("A temperature is from 10° to 70°.")
  pencil(tab, "A", each("40", "15"))
  expect figure(tab, "A") == "?"
  expect tab.is_visible("An inlet is either 10° or 70°.")
}

test "a thermometer can't be written over or erased" {
  tab = open_tab("/")
  pencil(tab, "H", "33")
  expect tab.is_visible("A thermometer's reading can't be changed.")
  tab.press("h")
  tab.press("delete")
  expect figure(tab, "H") == "20°" and not tab.is_visible("Erase")
}

test "an inlet is set by its buttons, by its keys, or by pressing it again" {
  tab = open_tab("/")
  for expected in ["?", "10°", "70°", "?"] {
    tab.click(dial("B"))
    expect figure(tab, "B") == expected
  }

  tab.click("Hot 70°")
  expect figure(tab, "B") == "70°" and tab.has_text(dial("B"), "hot")
  tab.click("Cold 10°")
  expect figure(tab, "B") == "10°" and tab.has_text(dial("B"), "cold")
  tab.press("h")
  expect figure(tab, "B") == "70°"
  tab.press("c")
  expect figure(tab, "B") == "10°"
}

test "Enter after an inlet's number leaves that number" {
  tab = open_tab("/")
  pencil(tab, "A", "10")
  tab.press("enter")
  expect figure(tab, "A") == "10°"
}

test "Enter after a typed temperature changes nothing, whichever control had the focus" {
  set_time_limit(120s)
  tab = open_tab("/")
  (letter, keys, written) =
    each(("E", "31", "31°"), ("A", "70", "70°"), ("A", "h", "70°"), ("A", "c", "10°"))
  pencil(tab, letter, "10")
  tab.focus(each(dial(letter), dial("B"), "Erase", "Undo", "Start over", "Next number"))
  pencil(tab, letter, keys)
  before = tab.screen()
  tab.press("enter")
  expect tab.screen() == before and figure(tab, letter) == written
}

test "the arrow keys move the selection and the focus" {
  tab = open_tab("/")
  for (key, letter) in [("up", "E"), ("right", "F"), ("down", "J"), ("left", "H"), ("left", "H")] {
    tab.press(key)
    expect tab.is_focused(dial(letter)) and tab.attribute(dial(letter), "aria-current") == "true"
  }
}
