// Enter ends a number or a note, and changes nothing. On a French keyboard, Shift is often still
// down from the digits.
import test_tabs { css, open_tab, wait }
import ../rules/progress { Progress }
import ./helpers/player { dial, figure, finish, pencil, pencil_marks, pick, tag, why_refused }
import ./helpers/saves { saved_progress }

with test_tabs

test "Enter after a typed temperature changes nothing, whichever control had the focus" {
  set_time_limit(120s)
  tab = open_tab("/")
  (letter, keys, written) =
    each(("E", "31", "31°"), ("A", "70", "70°"), ("A", "h", "70°"), ("A", "c", "10°"))
  pencil(tab, letter, "10")
  tab.focus(each(dial(letter), dial("B"), "Erase", "Undo", "Start over", "Next number"))
  pencil(tab, letter, keys)
  before = tab.screen()
  tab.press("enter")
  expect tab.screen() == before and figure(tab, letter) == written
}

test "Enter after a refused number leaves its reason" {
  tab = open_tab("/")
  pencil(tab, "E", "75")
  tab.press("enter")
  expect figure(tab, "E") == "?" and why_refused(tab) == "A temperature is from 10° to 70°."
}

test "Enter after the last number lets the water run, and the next puzzle is a Tab away" {
  tab = open_tab("/")
  finish(tab, "cottage-1")
  tab.press("enter")
  wait(5s)
  expect tab.count(css(".spray")) == 4
  tab.press("tab")
  expect tab.is_focused("Next puzzle")
}

test "Shift+Enter leaves an inlet's number, ends a note, and turns no tap" {
  tab = open_tab("/")
  for (letter, digits) in [("A", "10"), ("B", "70")] {
    pencil(tab, letter, digits)
    tab.press("shift+enter")
    expect figure(tab, letter) == "{digits}°"
  }

  pick(tab, "E")
  tab.type("Note", "30")
  tab.press("shift+enter")
  expect tag(tab, "E") == "30" and tab.is_focused(dial("E"))

  pencil_marks(tab, "C10 D70 E30 F50 G40 J60 K25")
  for key in ["up", "up", "left", "left", "left"] { tab.press(key) }

  expect tab.is_focused(dial("A"))
  tab.press("shift+enter")
  wait(5s)
  expect ["A", "E", "H"].map(letter => figure(tab, letter)) == ["10°", "30°", "20°"]
  expect tab.texts(css(".caption")) == List<Text>.filled(4, "just right")
  tab.press("space")
  expect figure(tab, "A") == "70°"
}

// Enter, with each set of the four modifiers.
fn every_enter() -> List<Text> {
  var keys: List<Text> = ["enter"]
  for held in ["shift", "meta", "alt", "ctrl"] { keys += keys.map(key => "{held}+{key}") }

  keys
}

test "Enter on any dial, whatever is held with it, changes no mark and turns no tap" {
  set_time_limit(120s)
  tab = open_tab("/")
  if each(false, true) {
    finish(tab, "cottage-1")
    tab.click(dial("D"))
  } else {
    pencil_marks(tab, "A10 B70 E30")
  }

  before = (tab.texts(css(".dial")), saved_progress(tab))
  for at in 0..tab.count(css(".dial")) {
    for key in every_enter() {
      tab.press_in(css("#dial-{at}"), key)
      expect (tab.texts(css(".dial")), saved_progress(tab)) == before
    }
  }
}

// What the page shows, focuses and saves after a 2 and then this key.
fn outcome(place: Str, key: Str) -> (Text, Text?, Progress) {
  tab = open_tab("/", browser: key)
  pencil(tab, "E", "3")
  tab.press_in(place, "2")
  tab.press(key)
  (tab.screen(), tab.attribute(css(":focus"), "id"), saved_progress(tab))
}

test "on a dial and in each field, Shift makes no difference to Enter or Escape" {
  set_time_limit(120s)
  (place, key) = (each(dial("A"), dial("E"), "Note", "Puzzle No."), each("enter", "escape"))
  expect outcome(place, "shift+{key}") == outcome(place, key)
}
