// Nothing that a player has written in one tab is lost by what they do in another.
import json
import test_tabs { open_tab, wait }
import ./helpers/deeds { Deed, perform }
import ./helpers/player { figure, nearly_finish, pencil, pick }
import ./helpers/saves { saved_progress, saved_sheet, store_save }

with test_tabs

test "two tabs share their marks, and neither can undo the other's" {
  (one, other) = (open_tab("/"), open_tab("/"))
  pencil(one, "E", "30")
  pencil(one, "G", "4")
  pencil(other, "F", "50")
  wait(1s)
  expect figure(one, "F") == "50°" and one.is_disabled("Undo")
  one.press("0")
  wait(1s)
  expect ["E", "F", "G"].map(letter => figure(other, letter)) == ["30°", "50°", "40°"]
  other.click("Next number")
  wait(1s)
  expect one.address() == "/?puzzle=cottage-1"
}

test "a tab that has missed another's mark doesn't write over it" {
  tab = open_tab("/")
  store_save(tab, `{"sheets":{"cottage-1":{"marks":[[4,30]]}}}`, is_heard: false)
  pencil(tab, "F", "50")
  tab.reload()
  expect figure(tab, "E") == "30°" and figure(tab, "F") == "50°"
}

test "a mark and a note that this tab never heard of outlast any change that it makes" {
  set_time_limit(120s)
  tab = open_tab("/")
  pencil(tab, "J", "6061")
  tab.click("Undo")

  var theirs = saved_progress(tab)
  theirs.sheets["cottage-1"].marks[1] = 70
  theirs.sheets["cottage-1"].notes[6] = "10 40 70"
  store_save(tab, json.encode(theirs), is_heard: false)

  deed = each(Deed.all)
  perform(tab, deed)

  // Starting over is meant to clear the sheet, but Undo has to bring all of it back.
  if deed == :start_over { tab.click("Undo") }
  expect saved_sheet(tab).marks.get(1) == 70 and saved_sheet(tab).notes.get(6) == "10 40 70"
}

test "a grid that another tab has finished takes no mark from this one, but does take its note" {
  tab = open_tab("/")
  nearly_finish(tab)
  pick(tab, "K")
  var theirs = saved_progress(tab)
  theirs.sheets["cottage-1"].marks[9] = 25
  store_save(tab, json.encode(theirs), is_heard: false)
  is_note = each(true, false)
  if is_note { tab.type("Note", "odd") } else { pencil(tab, "K", "31") }
  expect figure(tab, "K") == "25°" and saved_sheet(tab).notes.has(9) == is_note
}
