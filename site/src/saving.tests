import test_tabs { open_tab, role, wait }
import ./tests/helpers/player { figure, pencil, start_over }
import ./tests/helpers/saves { store_save }

with test_tabs

test "marks are undone and redone one at a time, and writing the same mark twice is one step" {
  tab = open_tab("/")
  expect tab.is_disabled("Undo") and tab.is_disabled("Redo") and tab.is_disabled("Start over")
  pencil(tab, "E", "303131")
  tab.click("Undo")
  expect figure(tab, "E") == "30°"
  tab.press("ctrl+z")
  expect figure(tab, "E") == "?" and tab.is_disabled("Undo")
  tab.click("Redo")
  tab.press("ctrl+shift+z")
  expect figure(tab, "E") == "31°"
}

test "starting over can be undone" {
  tab = open_tab("/")
  pencil(tab, "E", "30")
  pencil(tab, "F", "504")
  start_over(tab)
  expect figure(tab, "E") == "?" and figure(tab, "F") == "?"
  tab.click("Undo")
  expect figure(tab, "E") == "30°" and figure(tab, "F") == "50°"
}

test "starting over can still be undone after a link is opened in another tab" {
  tab = open_tab("/")
  pencil(tab, "E", "30")
  start_over(tab)
  _ = open_tab("/?puzzle=hotel-2")
  wait(1s)
  tab.press("ctrl+z")
  expect figure(tab, "E") == "30°"
}

test "each puzzle keeps its own marks, and Undo never reaches into another" {
  tab = open_tab("/")
  pencil(tab, "E", "30")
  tab.click("Next number")
  expect figure(tab, "E") == "?" and tab.is_disabled("Undo")
  tab.back()
  expect figure(tab, "E") == "30°"
  tab.reload()
  expect figure(tab, "E") == "30°"
}

test "the page and each building reopen where the player left off" {
  tab = open_tab("/?puzzle=cottage-7")
  tab.click(role(:tab, "Guesthouse"))
  tab.click("Next number")
  tab.visit("/")
  expect tab.address() == "/?puzzle=guesthouse-2"
  tab.click(role(:tab, "Cottage"))
  expect tab.address() == "/?puzzle=cottage-7"
}

test "two tabs share their marks, and neither can undo the other's" {
  (one, other) = (open_tab("/"), open_tab("/"))
  pencil(one, "E", "30")
  pencil(one, "G", "4")
  pencil(other, "F", "50")
  wait(1s)
  expect figure(one, "F") == "50°" and one.is_disabled("Undo")
  one.press("0")
  wait(1s)
  expect ["E", "F", "G"].map(letter => figure(other, letter)) == ["30°", "50°", "40°"]
  other.click("Next number")
  wait(1s)
  expect one.address() == "/?puzzle=cottage-1"
}

test "a tab that has missed another's mark doesn't write over it" {
  tab = open_tab("/")
  store_save(tab, `{"sheets":{"cottage-1":{"marks":[[4,30]]}}}`, is_heard: false)
  pencil(tab, "F", "50")
  tab.reload()
  expect figure(tab, "E") == "30°" and figure(tab, "F") == "50°"
}

test "the game can be played when what's saved is damaged" {
  tab = open_tab("/")
  misshapen = `{"sheets":{"cottage-1":{"marks":{"4":999}}}}`
  too_hot = `{"sheets":{"cottage-1":{"marks":[[4,999]]}}}`
  store_save(tab, each("soap", misshapen, too_hot))
  tab.reload()
  expect figure(tab, "E") == "?"
  pencil(tab, "E", "30")
  expect figure(tab, "E") == "30°"
}

test "the game can be played when nothing can be saved" {
  tab = open_tab("/")
  tab.set_storage_full(true)
  pencil(tab, "E", "30")
  pencil(tab, "F", "50")
  expect figure(tab, "E") == "30°" and figure(tab, "F") == "50°"
}
