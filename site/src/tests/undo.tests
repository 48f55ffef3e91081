// Undo and Redo, however they're reached, only give marks and notes that the puzzle had before.
import json
import random
import test_tabs { BrowserTab, css, open_tab, wait }
import ../rules/building { Address }
import ../rules/sheet { Sheet }
import ./helpers/deeds { Deed, perform }
import ./helpers/player { dial, figure, nearly_finish, pencil, pick, start_over, tag }
import ./helpers/saves { saved_progress, saved_sheet, store_save }

with test_tabs

test "marks are undone and redone one at a time, and writing the same mark twice is one step" {
  tab = open_tab("/")
  expect tab.is_disabled("Undo") and tab.is_disabled("Redo") and tab.is_disabled("Start over")
  pencil(tab, "E", "303131")
  tab.click("Undo")
  expect figure(tab, "E") == "30°"
  tab.press("ctrl+z")
  expect figure(tab, "E") == "?" and tab.is_disabled("Undo")
  tab.click("Redo")
  tab.press("ctrl+shift+z")
  expect figure(tab, "E") == "31°"
}

test "starting over can be undone" {
  tab = open_tab("/")
  pencil(tab, "E", "30")
  pencil(tab, "F", "504")
  start_over(tab)
  expect figure(tab, "E") == "?" and figure(tab, "F") == "?"
  tab.click("Undo")
  expect figure(tab, "E") == "30°" and figure(tab, "F") == "50°"
}

test "starting over can still be undone after a link is opened in another tab" {
  tab = open_tab("/")
  pencil(tab, "E", "30")
  start_over(tab)
  _ = open_tab("/?puzzle=hotel-2")
  wait(1s)
  tab.press("ctrl+z")
  expect figure(tab, "E") == "30°"
}

test "each puzzle keeps its own marks, and Undo never reaches into another" {
  tab = open_tab("/")
  pencil(tab, "E", "30")
  tab.click("Next number")
  expect figure(tab, "E") == "?" and tab.is_disabled("Undo")
  tab.back()
  expect figure(tab, "E") == "30°"
  tab.reload()
  expect figure(tab, "E") == "30°"
}

test "a run of typing is undone as a whole" {
  tab = open_tab("/")
  pencil(tab, "F", "50")
  tab.click(dial("E"))
  for typed in ["o", "od", "odd"] { tab.type("Note", typed) }

  tab.click("Undo")
  expect tab.value("Note") == "" and figure(tab, "F") == "50°"
}

test "a note that's left, and then typed over, comes back with Undo" {
  tab = open_tab("/")
  tab.click(dial("E"))
  tab.type("Note", "10 30 50")
  tab.press("enter")
  tab.type("Note", "x")
  tab.click("Undo")
  expect tab.value("Note") == "10 30 50"
}

test "typing that starts by retyping the old note is still a step of its own" {
  tab = open_tab("/")
  tab.click(dial("E"))
  tab.type("Note", "3")
  pencil(tab, "F", "50")
  tab.click(dial("E"))
  tab.type("Note", "30")
  tab.click("Undo")
  expect tab.value("Note") == "3" and figure(tab, "F") == "50°"
}

// What another tab can save without touching this tab's sheet.
type Errand = visit | play | solve

fn run_errand(tab: BrowserTab, errand: Errand, is_heard: Bool) {
  var theirs = saved_progress(tab)
  hotel = Address { building: :hotel }
  match errand {
    :visit => theirs.record_visit(hotel)
    :play => theirs.sheets.get_or_insert(hotel.slug(), Sheet {}).marks[0] = 70
    :solve => _ = theirs.solved.add(hotel.slug())
  }

  store_save(tab, json.encode(theirs), is_heard: is_heard)
}

// Presses a button for as long as it can, and returns each sheet on the way.
fn sheets_through(tab: BrowserTab, button: Str) -> List<Sheet> {
  var sheets: List<Sheet> = [saved_sheet(tab)]
  while tab.is_enabled(button) {
    tab.click(button)
    if sheets.last() != saved_sheet(tab) { sheets.push(saved_sheet(tab)) }
  }

  sheets
}

type Event = here(Deed) | elsewhere(errand: Errand, is_heard: Bool)
type Events = List<Event> where it.size <= 7

fn check_history(events: [Event]) {
  tab = open_tab("/")
  pencil(tab, "J", "60")
  var sheets: List<Sheet> = [Sheet {}, saved_sheet(tab)]
  for event in events {
    match event {
      :here(:undo | :redo) => continue
      :here(deed) => perform(tab, deed)
      :elsewhere(errand, is_heard) => run_errand(tab, errand, is_heard)
    }

    if sheets.last() != saved_sheet(tab) { sheets.push(saved_sheet(tab)) }
  }

  expect sheets_through(tab, "Undo") == sheets.reversed()
  expect sheets_through(tab, "Redo") == sheets
}

test "Undo and Redo pass through every sheet, whatever is done to other puzzles" (events: Events) {
  set_time_limit(120s)
  check_history(events.filter(it => it != :here(:take_hint)))
}

// A hint's styles need Chromium, which is too slow for hundreds of runs.
test "Undo and Redo pass through what a hint writes and rubs out" {
  set_time_limit(120s)
  hint = Event.here(:take_hint)
  check_history([hint, :elsewhere(:play, true), :here(:cycle_inlet), hint, :here(:jot), hint])
}

// Only Chromium has an Undo of its own, and a test moves there once it measures something.
fn open_in_chromium() -> BrowserTab {
  tab = open_tab("/")
  _ = tab.bounding_box(css(".board"))
  tab
}

fn type_note(tab: BrowserTab, letter: Str, note: Str) {
  pick(tab, letter)
  tab.click("Note")
  for key in note.chars {
    tab.press(if key == ' ' { "space" } else { "{key}" })
  }
}

// The notes on E and F, which have to be the same on the dials as in the save.
fn notes_on_e_and_f(tab: BrowserTab) -> List<Text> {
  saved = saved_sheet(tab).notes
  shown = ["E", "F"].map(letter => tag(tab, letter))
  expect shown == [4, 5].map(at => "{saved.get(at) else ""}")
  shown
}

test "a run of typing in a note ends when the field is left, and at an Undo" {
  set_time_limit(120s)
  tab = open_in_chromium()
  type_note(tab, "E", "30")
  tab.press("enter")
  tab.click("Note")
  for key in ["end", "space", "4", "0"] { tab.press(key) }

  expect tab.value("Note") == "30 40"
  tab.press("ctrl+z")
  expect tab.value("Note") == "30"
  for key in ["space", "5", "0"] { tab.press(key) }

  expect tab.value("Note") == "30 50" and tab.is_disabled("Redo")
  tab.press("ctrl+z")
  expect tab.value("Note") == "30"
  tab.press("ctrl+z")
  expect tab.value("Note") == "" and tab.is_focused("Note") and tab.is_disabled("Undo")
}

test "Ctrl+Z in another junction's Note field brings a deleted note back to its own" {
  set_time_limit(120s)
  tab = open_in_chromium()
  type_note(tab, "E", "10 30")
  tab.press("enter")
  tab.click("Note")
  tab.press("ctrl+a")
  tab.press("backspace")
  pick(tab, "F")
  tab.click("Note")
  tab.press("ctrl+z")
  expect notes_on_e_and_f(tab) == ["10 30", ""]
    and tab.value("Note") == ""
    and tab.is_focused("Note")
  tab.press("ctrl+shift+z")
  expect notes_on_e_and_f(tab) == ["", ""]
  tab.press("ctrl+z")
  tab.reload()
  expect notes_on_e_and_f(tab) == ["10 30", ""]
}

test "Ctrl+Shift+Z in the Note field puts back just what Ctrl+Z took" {
  set_time_limit(120s)
  tab = open_in_chromium()
  type_note(tab, "E", "30")
  type_note(tab, "F", "50")
  pick(tab, "E")
  tab.click("Note")
  tab.press("ctrl+z")
  expect notes_on_e_and_f(tab) == ["30", ""]
  tab.press("ctrl+shift+z")
  expect notes_on_e_and_f(tab) == ["30", "50"] and tab.value("Note") == "30"
}

test "Ctrl+Z in the Puzzle No. field changes no note, and leaves the focus there" {
  set_time_limit(120s)
  tab = open_in_chromium()
  type_note(tab, "E", "30")
  type_note(tab, "F", "50")
  if each(false, true) {
    pick(tab, "E")
    tab.click("Note")
    tab.press("ctrl+z")
    tab.press("ctrl+shift+z")
  }

  tab.click("Puzzle No.")
  for _ in 0..3 { tab.press("ctrl+z") }

  expect notes_on_e_and_f(tab) == ["30", "50"] and tab.is_focused("Puzzle No.")
}

test "when Ctrl+Z takes the Note field away, the selected dial gets the focus and the next keys" {
  set_time_limit(120s)
  tab = open_in_chromium()
  pencil(tab, "E", "30")
  tab.click("Erase")
  tab.click("Note")
  tab.press("ctrl+z")
  expect figure(tab, "E") == "30°" and tab.is_focused(dial("E"))
  tab.press("ctrl+z")
  expect figure(tab, "E") == "?"
}

test "a Redo in the Note field that finishes the grid leaves the focus on the selected dial" {
  tab = open_tab("/")
  nearly_finish(tab)
  pencil(tab, "K", "25")
  tab.press("ctrl+z")
  tab.press_in("Note", "ctrl+shift+z")
  expect tab.is_visible("The water's on!") and tab.is_focused(dial("K"))
}

test "Ctrl+Z takes back a digit that was typed in the Puzzle No. field, and no more" {
  set_time_limit(120s)
  tab = open_in_chromium()
  type_note(tab, "E", "30")
  tab.press_in("Puzzle No.", "7")
  expect tab.value("Puzzle No.") != "1"
  for _ in 0..3 { tab.press("ctrl+z") }

  expect tab.value("Puzzle No.") == "1" and notes_on_e_and_f(tab) == ["30", ""]
}

// Makes one change to E or F, or types in Puzzle No., which the browser remembers too.
fn scribble(tab: BrowserTab, edit rng: random.Rng) {
  letter = ["E", "F"][rng.below(2)]
  pick(tab, letter)
  if not tab.is_visible(css("#note")) { return tab.click("Erase") }

  match rng.below(6) {
    0 => pencil(tab, letter, "30")
    1 => tab.press_in("Puzzle No.", "7")
    2 => {
      tab.press_in("Note", "ctrl+a")
      tab.press("backspace")
    }
    else => type_note(tab, letter, "{rng.below(100)}")
  }

  tab.focus(dial(letter))
}

test "wherever the focus is, an Undo or Redo key takes one step through the sheets, or none" {
  set_time_limit(120s)
  tab = open_in_chromium()
  var rng = random.new(each(1, 2, 3)), sheets: List<Sheet> = [Sheet {}], now = 0
  for _ in 0..20 {
    scribble(tab, edit rng)
    if saved_sheet(tab) != sheets[now] {
      sheets.truncate(now + 1)
      sheets.push(saved_sheet(tab))
      now += 1
    }

    (letter, at) = [("E", 4), ("F", 5)][rng.below(2)]
    pick(tab, letter)
    places: List<Text> = ["Note", "Note", "Puzzle No.", "Hint", dial(letter)]
    var place = places[rng.below(places.size)]
    for _ in 0..4 {
      if place == "Note" and sheets[now].marks.has(at) { place = dial(letter) }
      key = ["ctrl+z", "ctrl+z", "ctrl+shift+z", "ctrl+y"][rng.below(4)]
      tab.press_in(place, key)
      if place != "Puzzle No." {
        if key == "ctrl+z" and now > 0 { now -= 1 }
        if key == "ctrl+shift+z" and now < sheets.size - 1 { now += 1 }
      }

      expect saved_sheet(tab) == sheets[now]
      has_field = not sheets[now].marks.has(at)
      if has_field {
        expect tab.value("Note") == (sheets[now].notes.get(at) else "")
      }

      expect tab.is_focused(if place == "Note" and not has_field { dial(letter) } else { place })
    }
  }
}
