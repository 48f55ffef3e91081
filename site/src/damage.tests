// Damage to one puzzle's saved marks costs no other puzzle anything.
import test_tabs { BrowserTab, open_blank_tab }
import ./player { figure, pencil }

with test_tabs

fn open_with(text: Str) -> BrowserTab {
  tab = open_blank_tab()
  tab.store(:local, "shower-pipes", text)
  tab.visit("/")
  tab
}

test "a damaged Cottage No. 2 costs Cottage No. 1 and the solved buildings nothing" {
  damaged = each(`{"marks":[[4,999]]}`, `"soap"`)
  sheets = `{"cottage-1":{"marks":[[4,30]]},"cottage-2":` + damaged + "}"
  text = `{"sheets":` + sheets + `,"solved":["hotel-1","tower-3"]}`
  tab = open_with(text)
  expect figure(tab, "E") == "30°"
  tab.click("Next number")
  expect figure(tab, "E") == "?" and tab.is_disabled("Start over")
  tab.back()
  pencil(tab, "F", "50")
  tab.reload()
  expect figure(tab, "E") == "30°" and figure(tab, "F") == "50°"
  for mark in "A10 B70 C10 D70 G40 J60 K25".words() { pencil(tab, mark[..1], mark[1..]) }

  expect tab.is_visible("You've plumbed 3 buildings.")
  expect tab.stored(:local, "shower-pipes.unread") == text
}
