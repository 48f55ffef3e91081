// "Note these down" writes what a hint has found into the notes.
import json
import test_tabs { BrowserTab, css, open_tab }
import ./helpers/player { figure, open_hard_tower, pick, tag, write_note }
import ./helpers/saves { saved_progress, store_save }

with test_tabs

fn go_to_step(tab: BrowserTab, step: Int) {
  tab.click("Hint")
  for _ in 0..step { tab.click(css(".advice .primary")) }
}

// Each dial that shows a note, as its letter and that note.
fn noted_dials(tab: BrowserTab) -> List<(Text, Text)> {
  tab.texts(css(".dial:has(.note) .letter")).map(letter => (letter, tag(tab, letter)))
}

test "all that the steps have found is noted as one step of Undo, and the next hint starts there" {
  set_time_limit(120s)
  tab = open_hard_tower()
  go_to_step(tab, 6)
  expect tab.texts(css(".advice small")) == ["step 6 of 7"]
  tab.click("Note these down")
  expect tab.count(css(".advice")) == 0 and tab.is_focused("Hint")
  found: List<(Text, Text)> = [
    ("G", "10 30 50"),
    ("H", "10 40 70"),
    ("M", "10 13 … 70"),
    ("N", "25 55"),
    ("R", "10–40"),
  ]
  expect noted_dials(tab) == found
  tab.click("Undo")
  expect noted_dials(tab).is_empty() and figure(tab, "J") == "40°"
  tab.click("Redo")
  expect noted_dials(tab) == found
  tab.reload()
  pick(tab, "M")
  expect tab.value("Note") == "10-70/3"
  tab.click("Hint")
  expect tab.texts(css(".advice h2")) == ["You can work out G"]
  expect tab.has_text(css(".advice p"), "It takes 1 step.")
  tab.click("Show me how")
  before = saved_progress(tab).sheets["tower-3"].notes
  tab.click("Pencil in 10°")
  expect figure(tab, "G") == "10°" and saved_progress(tab).sheets["tower-3"].notes == before
}

test "a jotting is left alone, and so is all that later steps found" {
  set_time_limit(120s)
  tab = open_hard_tower()
  write_note(tab, "N", "ask D")
  go_to_step(tab, 0)
  expect not tab.is_visible("Note these down")
  tab.click("Show me how")
  expect tab.texts(css(".advice small")) == ["step 1 of 7"]
    and not tab.is_visible("Note these down")
  for _ in 0..3 { tab.click("Next step") }

  for _ in 0..2 { tab.click("Previous step") }

  expect tab.texts(css(".advice small")) == ["step 2 of 7"]
  tab.click("Note these down")
  expect noted_dials(tab) == [("N", "ask D"), ("R", "10–40")]
}

test "it isn't offered for a step that only finds an inlet" {
  set_time_limit(120s)
  tab = open_tab("/")
  go_to_step(tab, 1)
  expect tab.is_visible("Pencil in 10°") and not tab.is_visible("Note these down")
}

test "it writes over no jotting, mark or narrower list that this tab never heard of" {
  set_time_limit(120s)
  tab = open_hard_tower()
  go_to_step(tab, 6)
  var theirs = saved_progress(tab)
  edit work = theirs.sheets["tower-3"]
  work.notes[12] = "ask D"
  work.notes[15] = "10-20"
  work.marks[6] = 10
  store_save(tab, json.encode(theirs), is_heard: false)
  tab.click("Note these down")
  expect noted_dials(tab)
    == [("H", "10 40 70"), ("M", "10 13 … 70"), ("N", "ask D"), ("R", "10–20")]
  expect figure(tab, "G") == "10°" and not saved_progress(tab).sheets["tower-3"].notes.has(6)
}
