// Writing a note, and how the page shows what it makes of one.
import test_tabs { BrowserTab, css, open_tab }
import ./helpers/player { dial, figure, pencil, tag, write_note }
import ./helpers/saves { saved_text }

with test_tabs

test "a note stays with its own junction, through a reload" {
  tab = open_tab("/")
  tab.click(dial("E"))
  tab.type("Note", "10 30 50")
  tab.click(dial("F"))
  expect tab.value("Note") == ""
  tab.reload()
  expect tab.texts(css(".note")) == ["10 30 50"] and tab.has_text(dial("E"), "10 30 50")
}

test "keys that are pressed in a note don't reach the grid" {
  tab = open_tab("/")
  tab.click(dial("E"))
  tab.press("n")
  expect tab.is_focused("Note")
  for key in ["3", "0", "h", "enter"] { tab.press(key) }

  expect figure(tab, "E") == "?" and tab.is_focused(dial("E"))
}

test "a mark covers a note, and Erase takes the mark first" {
  tab = open_tab("/")
  tab.click(dial("E"))
  tab.type("Note", "even")
  tab.press("enter")
  pencil(tab, "E", "30")
  expect tab.count(css(".note")) == 0
  tab.click("Erase")
  expect tab.texts(css(".note")) == ["10 12 … 70"] and tab.value("Note") == "even"
  tab.click("Erase")
  expect tab.count(css(".note")) == 0 and tab.value("Note") == ""
}

fn reading(tab: BrowserTab) -> Text { tab.texts(css("#note-reading")).join("") }

test "the dial and the field say what a shortlist was read as, and the field keeps its text" {
  tab = open_tab("/")
  for (note, shown, said) in [
    ("70, 10 40° 10", "10 40 70", "Could be 10°, 40° or 70°."),
    ("ODD 25-40", "25 27 … 39", "Could be from 25° to 39° in steps of 2."),
    ("10-45/20", "10 30", "Could be 10° or 30°."),
    ("30–40 25-32", "25–40", "Could be from 25° to 40°."),
    ("10-12 50 69-70", "6 left", "Could be 10°, 11°, 12°, 50°, 69° or 70°."),
    ("50", "50", "Could be 50°."),
    ("", "", ""),
  ] {
    write_note(tab, "F", note)
    expect tag(tab, "F") == shown and reading(tab) == said and tab.value("Note") == note
  }
}

test "a jotting shows as it was typed, and hints don't read it" {
  set_time_limit(120s)
  tab = open_tab("/")
  for note in ["40-25", "30 80", "25 even", "10-70/0", "25 - 40", "30?"] {
    write_note(tab, "F", note)
    expect tag(tab, "F") == note and reading(tab) == "Hints won't read this note."
    tab.click("Hint")
    expect tab.texts(css(".advice h2")) == ["You can work out A"]
    tab.click("Close the hint")
  }
}

test "a note of just spaces and commas is a jotting, and erasing it leaves nothing in the save" {
  tab = open_tab("/")
  write_note(tab, "E", " , ")
  expect tab.value("Note") == " , " and reading(tab) == "Hints won't read this note."
  expect tab.is_enabled("Start over")
  tab.click("Erase")
  expect tab.is_disabled("Start over")
  expect saved_text(tab) == `{"sheets":{},"solved":[],"visits":["cottage-1"]}`
}

test "a screen reader hears a dial's note, unless a mark covers it" {
  tab = open_tab("/")
  write_note(tab, "E", "ask about the wide pipe")
  write_note(tab, "F", "10-70/4")
  expect tab.name_of(dial("E")) == "Junction E, empty, note: ask about the wide pipe"
  expect tab.name_of(dial("F")) == "Junction F, empty, note: could be from 10° to 70° in steps of 4"
  expect tab.name_of(dial("G")) == "Junction G, empty"
  pencil(tab, "F", "50")
  expect tab.name_of(dial("F")) == "Junction F, 50°"
}
