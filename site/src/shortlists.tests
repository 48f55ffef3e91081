// How the page shows what it makes of a note.
import test_tabs { BoundingBox, BrowserTab, css, open_tab }
import ./tests/helpers/boxes { is_inside }
import ./tests/helpers/player { dial, pencil, tag, write_note }

with test_tabs

fn reading(tab: BrowserTab) -> Text { tab.texts(css("#note-reading")).join("") }

test "the dial and the field say what a shortlist was read as, and the field keeps its text" {
  tab = open_tab("/")
  for (note, shown, said) in [
    ("70, 10 40° 10", "10 40 70", "Could be 10°, 40° or 70°."),
    ("ODD 25-40", "25 27 … 39", "Could be from 25° to 39° in steps of 2."),
    ("10-45/20", "10 30", "Could be 10° or 30°."),
    ("30–40 25-32", "25–40", "Could be from 25° to 40°."),
    ("10-12 50 69-70", "6 left", "Could be 10°, 11°, 12°, 50°, 69° or 70°."),
    ("50", "50", "Could be 50°."),
    ("", "", ""),
  ] {
    write_note(tab, "F", note)
    expect tag(tab, "F") == shown and reading(tab) == said and tab.value("Note") == note
  }
}

test "a jotting shows as it was typed, and hints don't read it" {
  set_time_limit(120s)
  tab = open_tab("/")
  for note in ["40-25", "30 80", "25 even", "10-70/0", "25 - 40", "30?"] {
    write_note(tab, "F", note)
    expect tag(tab, "F") == note and reading(tab) == "Hints won't read this note."
    tab.click("Hint")
    expect tab.texts(css(".advice h2")) == ["You can work out A"]
    tab.click("Close the hint")
  }
}

test "a screen reader hears a dial's note, unless a mark covers it" {
  tab = open_tab("/")
  write_note(tab, "E", "ask about the wide pipe")
  write_note(tab, "F", "10-70/4")
  expect tab.name_of(dial("E")) == "Junction E, empty, note: ask about the wide pipe"
  expect tab.name_of(dial("F")) == "Junction F, empty, note: could be from 10° to 70° in steps of 4"
  expect tab.name_of(dial("G")) == "Junction G, empty"
  pencil(tab, "F", "50")
  expect tab.name_of(dial("F")) == "Junction F, 50°"
}

test "a note has up to 200 characters, and a long jotting is cut to fit its dial" {
  set_time_limit(120s)
  tab = open_tab("/?puzzle=hotel-1")
  for width in [1280, 360] {
    tab.resize(width, 800)
    for note in ["W".repeat(200), "a b ".repeat(50)] {
      write_note(tab, "G", "")
      tab.paste("Note", note)
      expect tab.attribute("Note", "maxlength") == "200" and tab.value("Note") == note
      expect is_inside(tab.bounding_box(css(".note")), tab.bounding_box(dial("G")))
    }
  }
}

test "on a phone, no letter touches a note's digits" {
  set_time_limit(120s)
  tab = open_tab("/?puzzle=tower-3")
  tab.resize(360, 700)
  for (letter, note) in [
    ("G", "10 30 50"),
    ("H", "10 40 70"),
    ("M", "10-70/3"),
    ("L", "20 30 40 60"),
    ("R", "2222 22222"),
  ] {
    write_note(tab, letter, note)
  }

  for width in [360, 320, 512] {
    tab.resize(width, 700)
    (letters, notes) = (tab.bounding_boxes(css(".letter")), tab.bounding_boxes(css(".note")))
    expect notes.size == 5 and letters.size == 23
    for note in notes {
      // A letter has a pale ring, a pixel wide, that's outside its box.
      padded = BoundingBox { ..note, y: note.y - 1.0, height: note.height + 2.0 }
      expect not letters.any(letter => letter.overlaps(padded))
    }
  }
}
