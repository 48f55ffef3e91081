// The buildings' tabs, the arrows and the Puzzle No. field.
import test_tabs { css, open_tab, role }
import ./helpers/player { dial, figure, finish, pencil, sign }

with test_tabs

test "the tabs, the arrows and the number choose a puzzle, and Back returns" {
  tab = open_tab("/")
  expect tab.is_disabled("Previous number")
  tab.click(role(:tab, "Hotel"))
  tab.click("Next number")
  expect sign(tab) == "Hotel No. 2"
  tab.type("Puzzle No.", "40")
  tab.press("enter")
  tab.click("Previous number")
  expect sign(tab) == "Hotel No. 39" and tab.address() == "/?puzzle=hotel-39"
  tab.back()
  tab.back()
  expect sign(tab) == "Hotel No. 2" and tab.value("Puzzle No.") == "2"
}

test "there's no number after the last, but its next puzzle is the first" {
  tab = open_tab("/?puzzle=cottage-9999")
  expect tab.is_disabled("Next number")
  finish(tab, "cottage-9999")
  tab.click("Next puzzle")
  expect sign(tab) == "Cottage No. 1" and tab.is_focused(dial("H"))
}

test "a number that isn't a puzzle's changes nothing, and isn't written on the grid" {
  tab = open_tab("/")
  tab.click(dial("E"))
  tab.press_in("Puzzle No.", "4")
  tab.type("Puzzle No.", each("0", "10000", "soap", ""))
  tab.press("enter")
  expect sign(tab) == "Cottage No. 1" and figure(tab, "E") == "?"
  tab.click(dial("F"))
  expect tab.value("Puzzle No.") == "1"
}

test "a selection and half a number don't follow the player to a smaller building" {
  tab = open_tab("/?puzzle=tower-3")
  pencil(tab, "F", "50")
  pencil(tab, "Y", "5")
  tab.click(role(:tab, "Cottage"))
  expect tab.texts(css("#selected")) == ["Thermometer H"]
  expect tab.texts(css(".dial .figure")).join(" ") == "? ? ? ? ? ? ? 20° ? ? 55°"
}

test "a number that's typed and then abandoned doesn't swap the puzzle under a click" {
  tab = open_tab("/")
  tab.type("Puzzle No.", "7")
  tab.click(dial("F"))
  expect sign(tab) == "Cottage No. 1" and tab.value("Puzzle No.") == "1"
}

test "the arrow keys stay with the tabs while those have the focus" {
  tab = open_tab("/")
  tab.press_in(role(:tab, "Cottage"), "right")
  tab.press("right")
  expect sign(tab) == "Hotel No. 1" and tab.is_focused(role(:tab, "Hotel"))
}
