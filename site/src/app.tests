import test_tabs { BoundingBox, BrowserTab, css, open_tab, role }
import ./tests/helpers/boxes { is_inside }
import ./tests/helpers/player { dial, figure, open_hard_tower }

with test_tabs

test "the tips open and close, and keep their keys from the grid" {
  tab = open_tab("/")
  tab.click(dial("A"))
  tab.click("Tricks of the trade, and keys")
  expect tab.is_visible(role(:dialog))
  expect tab.count(css("dialog b", text: "Shortlists.")) == 1
  tab.press("h")
  tab.press("escape")
  expect not tab.is_visible(role(:dialog)) and figure(tab, "A") == "?"
}

test "on a phone, the board and the keypad share the screen, and no dials overlap" {
  set_time_limit(120s)
  tab = open_tab("/?puzzle={each("hotel", "tower")}-1")
  tab.resize(360, 720)
  tab.click(dial("A"))
  expect not tab.overflows_horizontally(css("html"))
  keypad = tab.bounding_box(css(".keypad"))
  expect keypad.y + keypad.height <= 720.0
  dials = tab.bounding_boxes(css(".dial"))
  for at, one in dials { expect not dials[..at].any(other => one.overlaps(other)) }
}

// Whether all of something is in a window of 820 by 600, to the right of the whole board.
fn is_beside_board(tab: BrowserTab, selector: Str) -> Bool {
  (board, box) = (tab.bounding_box(css(".board")), tab.bounding_box(css(selector)))
  window = BoundingBox { x: 0.0, y: 0.0, width: 820.0, height: 600.0 }
  is_in_view = is_inside(board, window) and is_inside(box, window)
  is_in_view and box.x >= board.x + board.width and tab.bounding_box(css("h1")).y >= 0.0
}

test "in a low window, the hint and the keypad are beside the board" {
  set_time_limit(120s)
  tab = open_hard_tower()
  tab.resize(820, 600)
  tab.click("Hint")
  tab.click("Show me how")
  expect is_beside_board(tab, ".advice") and is_beside_board(tab, ".keypad")
  tab.click("Close the hint")
  expect is_beside_board(tab, ".keypad")
  for building in ["Cottage", "Guesthouse", "Hotel"] {
    tab.click(role(:tab, building))
    tab.click(dial("A"))
    expect is_beside_board(tab, ".keypad") and not tab.overflows_horizontally(css("html"))
  }
}

test "random clicks and keys never break the page" {
  set_time_limit(120s)
  tab = open_tab(each("/", "/?puzzle=hotel-5"))
  tab.run_random_steps(80)
}
