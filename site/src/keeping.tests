// Nothing that a player has written is lost, whatever they or another tab do next.
import json
import test_tabs { BrowserTab, open_tab }
import ./rules/building { Address }
import ./rules/sheet { Sheet }
import ./tests/helpers/player { dial, pencil, pick, start_over, take_hint, write_note }
import ./tests/helpers/saves { saved_progress, saved_sheet, store_save }

with test_tabs

// Each way to change the sheet of Cottage No. 1.
type Deed = write | turn_inlet | jot | jot_more | erase | take_hint | start_over | undo | redo

fn perform(tab: BrowserTab, deed: Deed) {
  match deed {
    :write => pencil(tab, "F", "50")
    :turn_inlet => {
      pick(tab, "D")
      tab.click(dial("D"))
    }
    :jot => write_note(tab, "K", "3")
    :jot_more => write_note(tab, "K", "30")
    :erase => tab.press("backspace")
    :take_hint => take_hint(tab)
    :start_over => if tab.is_enabled("Start over") { start_over(tab) }
    :undo => tab.click("Undo")
    :redo => tab.click("Redo")
  }
}

test "a mark and a note that this tab never heard of outlast any change that it makes" {
  set_time_limit(120s)
  tab = open_tab("/")
  pencil(tab, "J", "6061")
  tab.click("Undo")

  var theirs = saved_progress(tab)
  theirs.sheets["cottage-1"].marks[1] = 70
  theirs.sheets["cottage-1"].notes[6] = "10 40 70"
  store_save(tab, json.encode(theirs), is_heard: false)

  deed = each(Deed.all)
  perform(tab, deed)

  // Starting over is meant to clear the sheet, but Undo has to bring all of it back.
  if deed == :start_over { tab.click("Undo") }
  expect saved_sheet(tab).marks.get(1) == 70 and saved_sheet(tab).notes.get(6) == "10 40 70"
}

// What another tab can save without touching this tab's sheet.
type Errand = visit | play | solve

fn run_errand(tab: BrowserTab, errand: Errand, is_heard: Bool) {
  var theirs = saved_progress(tab)
  hotel = Address { building: :hotel }
  match errand {
    :visit => theirs.record_visit(hotel)
    :play => theirs.sheets.get_or_insert(hotel.slug(), Sheet {}).marks[0] = 70
    :solve => _ = theirs.solved.add(hotel.slug())
  }

  store_save(tab, json.encode(theirs), is_heard: is_heard)
}

// Presses a button for as long as it can, and returns each sheet on the way.
fn sheets_through(tab: BrowserTab, button: Str) -> List<Sheet> {
  var sheets: List<Sheet> = [saved_sheet(tab)]
  while tab.is_enabled(button) {
    tab.click(button)
    if sheets.last() != saved_sheet(tab) { sheets.push(saved_sheet(tab)) }
  }

  sheets
}

type Event = here(Deed) | elsewhere(errand: Errand, is_heard: Bool)
type Events = List<Event> where it.size <= 7

fn check_history(events: [Event]) {
  tab = open_tab("/")
  pencil(tab, "J", "60")
  var sheets: List<Sheet> = [Sheet {}, saved_sheet(tab)]
  for event in events {
    match event {
      :here(:undo | :redo) => continue
      :here(deed) => perform(tab, deed)
      :elsewhere(errand, is_heard) => run_errand(tab, errand, is_heard)
    }

    if sheets.last() != saved_sheet(tab) { sheets.push(saved_sheet(tab)) }
  }

  expect sheets_through(tab, "Undo") == sheets.reversed()
  expect sheets_through(tab, "Redo") == sheets
}

test "Undo and Redo pass through every sheet, whatever is done to other puzzles" (events: Events) {
  set_time_limit(120s)
  check_history(events.filter(it => it != :here(:take_hint)))
}

// A hint's styles need Chromium, which is too slow for hundreds of runs.
test "Undo and Redo pass through what a hint writes and rubs out" {
  set_time_limit(120s)
  hint = Event.here(:take_hint)
  check_history([hint, :elsewhere(:play, true), :here(:turn_inlet), hint, :here(:jot), hint])
}
