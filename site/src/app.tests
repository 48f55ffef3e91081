import test_tabs { css, open_tab, role }
import ./player { dial, figure }

with test_tabs

test "the tips open and close, and keep their keys from the grid" {
  tab = open_tab("/")
  tab.click(dial("A"))
  tab.click("Tricks of the trade, and keys")
  expect tab.is_visible(role(:dialog))
  tab.press("h")
  tab.press("escape")
  expect not tab.is_visible(role(:dialog)) and figure(tab, "A") == "?"
}

test "on a phone, the board and the keypad share the screen, and no dials overlap" {
  set_time_limit(120s)
  tab = open_tab("/?puzzle={each("hotel", "tower")}-1")
  tab.resize(360, 720)
  tab.click(dial("A"))
  expect not tab.overflows_horizontally(css("html"))
  keypad = tab.bounding_box(css(".keypad"))
  expect keypad.y + keypad.height <= 720.0
  dials = tab.bounding_boxes(css(".dial"))
  for at, one in dials { expect not dials[..at].any(other => one.overlaps(other)) }
}

test "random clicks and keys never break the page" {
  set_time_limit(120s)
  tab = open_tab(each("/", "/?puzzle=hotel-5"))
  tab.run_random_steps(80)
}
