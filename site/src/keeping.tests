// Nothing that a player has written is lost, whatever they or another tab do next.
import json
import test_tabs { BrowserTab, open_tab }
import ./player { dial, pencil }
import ./rules/building { Address }
import ./rules/progress { Progress }
import ./rules/sheet { Sheet }

with test_tabs

// Each way to change the sheet of Cottage No. 1.
type Deed = write | turn_inlet | jot | erase | take_hint | start_over | undo | redo

fn perform(tab: BrowserTab, deed: Deed) {
  match deed {
    :write => pencil(tab, "F", "50")
    :turn_inlet => tab.double_click(dial("D"))
    :jot => {
      tab.click(dial("E"))
      tab.type("Note", "even")
    }
    :erase => tab.press("backspace")
    :take_hint => for label in ["Hint", "Show me how", "Pencil in 10°"] { tab.click(label) }
    :start_over => tab.click("Start over")
    :undo => tab.click("Undo")
    :redo => tab.click("Redo")
  }
}

fn saved_progress(tab: BrowserTab) -> Progress {
  json.decode<Progress>(tab.stored(:local, "shower-pipes") else panic("nothing is saved"))
}

fn saved_sheet(tab: BrowserTab) -> Sheet { saved_progress(tab).sheet_at(Address {}) }

test "a mark and a note that this tab never heard of outlast any change that it makes" {
  set_time_limit(120s)
  tab = open_tab("/")
  pencil(tab, "J", "6061")
  tab.click("Undo")

  var theirs = saved_progress(tab)
  theirs.sheets["cottage-1"].marks[9] = 25
  theirs.sheets["cottage-1"].notes[6] = "10 40 70"
  tab.store(:local, "shower-pipes", json.encode(theirs), is_heard: false)

  deed = each(Deed.all)
  perform(tab, deed)

  // Starting over is meant to clear the sheet, but Undo has to bring all of it back.
  if deed == :start_over { tab.click("Undo") }
  expect saved_sheet(tab).marks.get(9) == 25 and saved_sheet(tab).notes.get(6) == "10 40 70"
}
