// Each way to change the sheet of Cottage No. 1.
import test_tabs { BrowserTab }
import ./player { dial, pencil, pick, start_over, take_hint, write_note }

pub type Deed = write | cycle_inlet | jot | jot_more | erase | take_hint | start_over | undo | redo

pub fn perform(tab: BrowserTab, deed: Deed) {
  match deed {
    :write => pencil(tab, "F", "50")
    :cycle_inlet => {
      pick(tab, "D")
      tab.click(dial("D"))
    }
    :jot => write_note(tab, "K", "3")
    :jot_more => write_note(tab, "K", "30")
    :erase => tab.press("backspace")
    :take_hint => take_hint(tab)
    :start_over => if tab.is_enabled("Start over") { start_over(tab) }
    :undo => tab.click("Undo")
    :redo => tab.click("Redo")
  }
}
