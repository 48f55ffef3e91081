// Reads and writes the browser's save, behind the page's back.
import json
import test_tabs { BrowserTab, open_blank_tab }
import ../../rules/building { Address }
import ../../rules/progress { Progress }
import ../../rules/sheet { Sheet }

// This is spelled apart from the page's own, so that a change there can't lose saved games unseen.
const save_key = "shower-pipes"

// Opens the page in a browser that already has this save.
pub fn open_with(save: Str) -> BrowserTab {
  tab = open_blank_tab()
  store_save(tab, save)
  tab.visit("/")
  tab
}

// Saves as another tab would. A tab that's frozen, or in the back/forward cache, doesn't hear it.
pub fn store_save(tab: BrowserTab, save: Str, is_heard: Bool = true) {
  tab.store(:local, save_key, save, is_heard: is_heard)
}

pub fn saved_text(tab: BrowserTab) -> Text {
  tab.stored(:local, save_key) else panic("nothing is saved")
}

pub fn saved_progress(tab: BrowserTab) -> Progress { json.decode<Progress>(saved_text(tab)) }

// The sheet of Cottage No. 1.
pub fn saved_sheet(tab: BrowserTab) -> Sheet { saved_progress(tab).sheet_at(Address {}) }

// A copy of an earlier save, which is kept under the save's key and this ending.
pub fn set_aside(tab: BrowserTab, ending: Str) -> Text? { tab.stored(:local, save_key + ending) }
