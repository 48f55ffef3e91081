// What the browser keeps between visits.
import test_tabs { open_tab, role }
import ./helpers/notices { notices }
import ./helpers/player { figure, pencil, sign, tag }
import ./helpers/saves { open_with }

with test_tabs

test "the page and each building reopen where the player left off" {
  tab = open_tab("/?puzzle=cottage-7")
  tab.click(role(:tab, "Guesthouse"))
  tab.click("Next number")
  tab.visit("/")
  expect tab.address() == "/?puzzle=guesthouse-2"
  tab.click(role(:tab, "Cottage"))
  expect tab.address() == "/?puzzle=cottage-7"
}

test "a save opens with its marks, its notes and its last visits" {
  sheets = `{"cottage-1":{"marks":[[4,30]],"notes":[[5,"10-70/20"]]}}`
  tab = open_with(`{"sheets":` + sheets + `,"solved":["hotel-1"],"visits":["tower-3","cottage-1"]}`)
  expect sign(tab) == "Cottage No. 1" and notices(tab).is_empty()
  expect figure(tab, "E") == "30°" and tag(tab, "F") == "10 30 50 70"
  tab.click(role(:tab, "Tower"))
  expect sign(tab) == "Tower No. 3"
}

test "the game can be played when nothing can be saved" {
  tab = open_tab("/")
  tab.set_storage_full(true)
  pencil(tab, "E", "30")
  pencil(tab, "F", "50")
  expect figure(tab, "E") == "30°" and figure(tab, "F") == "50°"
}
