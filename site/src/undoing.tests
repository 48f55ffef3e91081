// Undo and Redo, from the page's two text fields.
import test_tabs { BrowserTab, css, open_tab }
import ./player { dial, figure, pencil, pick, saved_progress, tag }
import ./rules/building { Address }

with test_tabs

// Only Chromium has an Undo of its own, and a test moves there once it measures something.
fn open_in_chromium() -> BrowserTab {
  tab = open_tab("/")
  _ = tab.bounding_box(css(".board"))
  tab
}

fn type_note(tab: BrowserTab, letter: Str, note: Str) {
  pick(tab, letter)
  tab.click("Note")
  for key in note.chars {
    tab.press(if key == ' ' { "space" } else { "{key}" })
  }
}

// The notes on E and F, which have to be the same on the dials as in the save.
fn notes(tab: BrowserTab) -> List<Text> {
  saved = saved_progress(tab).sheet_at(Address {}).notes
  shown = ["E", "F"].map(letter => tag(tab, letter))
  expect shown == [4, 5].map(at => "{saved.get(at) else ""}")
  shown
}

test "Ctrl+Z in another junction's Note field brings a deleted note back to its own" {
  set_time_limit(120s)
  tab = open_in_chromium()
  type_note(tab, "E", "10 30")
  tab.press("enter")
  tab.click("Note")
  tab.press("ctrl+a")
  tab.press("backspace")
  pick(tab, "F")
  tab.click("Note")
  tab.press("ctrl+z")
  expect notes(tab) == ["10 30", ""] and tab.value("Note") == "" and tab.is_focused("Note")
  tab.press("ctrl+shift+z")
  expect notes(tab) == ["", ""]
  tab.press("ctrl+z")
  tab.reload()
  expect notes(tab) == ["10 30", ""]
}

test "Ctrl+Shift+Z in the Note field puts back just what Ctrl+Z took" {
  set_time_limit(120s)
  tab = open_in_chromium()
  type_note(tab, "E", "30")
  type_note(tab, "F", "50")
  pick(tab, "E")
  tab.click("Note")
  tab.press("ctrl+z")
  expect notes(tab) == ["30", ""]
  tab.press("ctrl+shift+z")
  expect notes(tab) == ["30", "50"] and tab.value("Note") == "30"
}

test "Ctrl+Z in the Puzzle No. field changes no note, and leaves the focus there" {
  set_time_limit(120s)
  tab = open_in_chromium()
  type_note(tab, "E", "30")
  type_note(tab, "F", "50")
  if each(false, true) {
    pick(tab, "E")
    tab.click("Note")
    tab.press("ctrl+z")
    tab.press("ctrl+shift+z")
  }

  tab.click("Puzzle No.")
  for _ in 0..3 { tab.press("ctrl+z") }

  expect notes(tab) == ["30", "50"] and tab.is_focused("Puzzle No.")
}

test "when Ctrl+Z takes the Note field away, the selected dial gets the focus and the next keys" {
  set_time_limit(120s)
  tab = open_in_chromium()
  pencil(tab, "E", "30")
  tab.click("Erase")
  tab.click("Note")
  tab.press("ctrl+z")
  expect figure(tab, "E") == "30°" and tab.is_focused(dial("E"))
  tab.press("ctrl+z")
  expect figure(tab, "E") == "?"
}
