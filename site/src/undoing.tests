// Undo and Redo, however they're reached, only give marks and notes that the puzzle had before.
import random
import test_tabs { BrowserTab, css, open_tab }
import ./rules/sheet { Sheet }
import ./tests/helpers/player { dial, figure, nearly_finish, pencil, pick, tag }
import ./tests/helpers/saves { saved_sheet }

with test_tabs

// Only Chromium has an Undo of its own, and a test moves there once it measures something.
fn open_in_chromium() -> BrowserTab {
  tab = open_tab("/")
  _ = tab.bounding_box(css(".board"))
  tab
}

fn type_note(tab: BrowserTab, letter: Str, note: Str) {
  pick(tab, letter)
  tab.click("Note")
  for key in note.chars {
    tab.press(if key == ' ' { "space" } else { "{key}" })
  }
}

// The notes on E and F, which have to be the same on the dials as in the save.
fn notes_on_e_and_f(tab: BrowserTab) -> List<Text> {
  saved = saved_sheet(tab).notes
  shown = ["E", "F"].map(letter => tag(tab, letter))
  expect shown == [4, 5].map(at => "{saved.get(at) else ""}")
  shown
}

test "Ctrl+Z in another junction's Note field brings a deleted note back to its own" {
  set_time_limit(120s)
  tab = open_in_chromium()
  type_note(tab, "E", "10 30")
  tab.press("enter")
  tab.click("Note")
  tab.press("ctrl+a")
  tab.press("backspace")
  pick(tab, "F")
  tab.click("Note")
  tab.press("ctrl+z")
  expect notes_on_e_and_f(tab) == ["10 30", ""]
    and tab.value("Note") == ""
    and tab.is_focused("Note")
  tab.press("ctrl+shift+z")
  expect notes_on_e_and_f(tab) == ["", ""]
  tab.press("ctrl+z")
  tab.reload()
  expect notes_on_e_and_f(tab) == ["10 30", ""]
}

test "Ctrl+Shift+Z in the Note field puts back just what Ctrl+Z took" {
  set_time_limit(120s)
  tab = open_in_chromium()
  type_note(tab, "E", "30")
  type_note(tab, "F", "50")
  pick(tab, "E")
  tab.click("Note")
  tab.press("ctrl+z")
  expect notes_on_e_and_f(tab) == ["30", ""]
  tab.press("ctrl+shift+z")
  expect notes_on_e_and_f(tab) == ["30", "50"] and tab.value("Note") == "30"
}

test "Ctrl+Z in the Puzzle No. field changes no note, and leaves the focus there" {
  set_time_limit(120s)
  tab = open_in_chromium()
  type_note(tab, "E", "30")
  type_note(tab, "F", "50")
  if each(false, true) {
    pick(tab, "E")
    tab.click("Note")
    tab.press("ctrl+z")
    tab.press("ctrl+shift+z")
  }

  tab.click("Puzzle No.")
  for _ in 0..3 { tab.press("ctrl+z") }

  expect notes_on_e_and_f(tab) == ["30", "50"] and tab.is_focused("Puzzle No.")
}

test "when Ctrl+Z takes the Note field away, the selected dial gets the focus and the next keys" {
  set_time_limit(120s)
  tab = open_in_chromium()
  pencil(tab, "E", "30")
  tab.click("Erase")
  tab.click("Note")
  tab.press("ctrl+z")
  expect figure(tab, "E") == "30°" and tab.is_focused(dial("E"))
  tab.press("ctrl+z")
  expect figure(tab, "E") == "?"
}

test "a Redo in the Note field that finishes the grid leaves the focus on the selected dial" {
  tab = open_tab("/")
  nearly_finish(tab)
  pencil(tab, "K", "25")
  tab.press("ctrl+z")
  tab.press_in("Note", "ctrl+shift+z")
  expect tab.is_visible("The water's on!") and tab.is_focused(dial("K"))
}

test "Ctrl+Z takes back a digit that was typed in the Puzzle No. field, and no more" {
  set_time_limit(120s)
  tab = open_in_chromium()
  type_note(tab, "E", "30")
  tab.press_in("Puzzle No.", "7")
  expect tab.value("Puzzle No.") != "1"
  for _ in 0..3 { tab.press("ctrl+z") }

  expect tab.value("Puzzle No.") == "1" and notes_on_e_and_f(tab) == ["30", ""]
}

// Makes one change to E or F, or types in Puzzle No., which the browser remembers too.
fn scribble(tab: BrowserTab, edit rng: random.Rng) {
  letter = ["E", "F"][rng.below(2)]
  pick(tab, letter)
  if not tab.is_visible(css("#note")) { return tab.click("Erase") }

  match rng.below(6) {
    0 => pencil(tab, letter, "30")
    1 => tab.press_in("Puzzle No.", "7")
    2 => {
      tab.press_in("Note", "ctrl+a")
      tab.press("backspace")
    }
    else => type_note(tab, letter, "{rng.below(100)}")
  }

  tab.focus(dial(letter))
}

test "wherever the focus is, an Undo or Redo key takes one step through the sheets, or none" {
  set_time_limit(120s)
  tab = open_in_chromium()
  var rng = random.new(each(1, 2, 3)), sheets: List<Sheet> = [Sheet {}], now = 0
  for _ in 0..20 {
    scribble(tab, edit rng)
    if saved_sheet(tab) != sheets[now] {
      sheets.truncate(now + 1)
      sheets.push(saved_sheet(tab))
      now += 1
    }

    (letter, at) = [("E", 4), ("F", 5)][rng.below(2)]
    pick(tab, letter)
    places: List<Text> = ["Note", "Note", "Puzzle No.", "Hint", dial(letter)]
    var place = places[rng.below(places.size)]
    for _ in 0..4 {
      if place == "Note" and sheets[now].marks.has(at) { place = dial(letter) }
      key = ["ctrl+z", "ctrl+z", "ctrl+shift+z", "ctrl+y"][rng.below(4)]
      tab.press_in(place, key)
      if place != "Puzzle No." {
        if key == "ctrl+z" and now > 0 { now -= 1 }
        if key == "ctrl+shift+z" and now < sheets.size - 1 { now += 1 }
      }

      expect saved_sheet(tab) == sheets[now]
      has_field = not sheets[now].marks.has(at)
      if has_field {
        expect tab.value("Note") == (sheets[now].notes.get(at) else "")
      }

      expect tab.is_focused(if place == "Note" and not has_field { dial(letter) } else { place })
    }
  }
}
