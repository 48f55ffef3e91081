// Start over rubs out nothing until the player agrees, and then only in the puzzle that it named.
import test_tabs { BrowserTab, css, open_tab, role, wait }
import ./helpers/player { dial, figure, finish, pencil, pick, start_over }
import ./helpers/saves { saved_progress }

with test_tabs

fn is_asking(tab: BrowserTab) -> Bool { tab.is_visible(css("dialog")) }

// Cottage No. 1, with E at 30° and a note on F, which is selected.
fn open_marked() -> BrowserTab {
  tab = open_tab("/")
  pencil(tab, "E", "30")
  pick(tab, "F")
  tab.type("Note", "even")
  tab
}

test "Start over asks first, and what it rubs out comes back with one Undo" {
  tab = open_marked()
  tab.click("Start over")
  expect is_asking(tab) and tab.is_visible("Rub out all your marks and notes in Cottage No. 1?")
  expect tab.is_focused("Keep them")
  for key in ["4", "5", "ctrl+z", "enter"] { tab.press(key) }

  expect not is_asking(tab) and figure(tab, "E") == "30°"
  expect figure(tab, "F") == "?" and tab.has_text(dial("F"), "10 12 … 70")
  start_over(tab)
  expect figure(tab, "E") == "?" and tab.count(css(".note")) == 0 and tab.is_focused(dial("F"))
  tab.click("Undo")
  expect figure(tab, "E") == "30°" and tab.has_text(dial("F"), "10 12 … 70")
}

test "keeping the marks changes nothing, not even a hint's step or half a number" {
  set_time_limit(120s)
  tab = open_marked()
  tab.click("Hint")
  tab.click("Show me how")
  pencil(tab, "G", "8")

  // The button's tooltip is showing, and mustn't take the Escape.
  tab.hover("Start over")
  wait(2s)
  before = (tab.texts(css("main")), saved_progress(tab))
  tab.click(role(:button, "Start over"))
  if each(true, false) { tab.click("Keep them") } else { tab.press("escape") }
  expect not is_asking(tab) and tab.is_focused(role(:button, "Start over"))
  expect (tab.texts(css("main")), saved_progress(tab)) == before
}

test "the game's keys do nothing while the question is open, even after a click beside it" {
  set_time_limit(120s)
  tab = open_marked()
  pencil(tab, "G", "4041")
  tab.click("Undo")
  pick(tab, "F")
  before = (tab.texts(css("main")), saved_progress(tab))
  tab.click("Start over")
  if each(true, false) {
    tab.point_at(css("dialog"), -50.0, -50.0)
    tab.pointer_down()
    tab.pointer_up()
  }

  for key in "4 5 c h n ? backspace delete up down left right ctrl+z ctrl+shift+z".words() {
    tab.press(key)
    expect is_asking(tab) and (tab.texts(css("main")), saved_progress(tab)) == before
    tab.press("tab")
  }
}

test "the question closes unanswered when another puzzle opens" {
  tab = open_tab("/")
  pencil(tab, "E", "30")
  tab.click("Next number")
  pencil(tab, "A", "c")
  tab.click("Start over")
  expect tab.is_visible("Rub out all your marks and notes in Cottage No. 2?")
  tab.back()
  expect figure(tab, "E") == "30°" and not is_asking(tab)
  tab.forward()
  expect figure(tab, "A") == "10°" and not is_asking(tab)

  start_over(tab)
  expect figure(tab, "A") == "?"
  tab.back()
  expect figure(tab, "E") == "30°"
}

test "what another tab writes during the question is rubbed out in that puzzle alone, until Undo" {
  (one, other) = (open_marked(), open_tab("/"))
  one.click("Start over")
  finish(other, "cottage-1")
  other.click("Next puzzle")
  pencil(other, "A", "c")
  wait(1s)
  one.click("Rub them out")
  wait(1s)
  expect figure(one, "K") == "?" and one.is_focused(dial("F")) and figure(other, "A") == "10°"
  one.click("Undo")
  expect figure(one, "K") == "25°"
}

test "Play this one again doesn't ask" {
  tab = open_tab("/")
  finish(tab, "cottage-1")
  tab.click("Play this one again")
  expect not is_asking(tab) and tab.count(css(".unknown")) == 9
}
