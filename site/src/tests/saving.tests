// What the browser keeps between visits.
import test_tabs { open_tab, role }
import ./helpers/player { figure, pencil }

with test_tabs

test "the page and each building reopen where the player left off" {
  tab = open_tab("/?puzzle=cottage-7")
  tab.click(role(:tab, "Guesthouse"))
  tab.click("Next number")
  tab.visit("/")
  expect tab.address() == "/?puzzle=guesthouse-2"
  tab.click(role(:tab, "Cottage"))
  expect tab.address() == "/?puzzle=cottage-7"
}

test "the game can be played when nothing can be saved" {
  tab = open_tab("/")
  tab.set_storage_full(true)
  pencil(tab, "E", "30")
  pencil(tab, "F", "50")
  expect figure(tab, "E") == "30°" and figure(tab, "F") == "50°"
}
