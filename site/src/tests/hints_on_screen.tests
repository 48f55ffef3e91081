// A hint that the player has just asked for is on the screen.
import test_tabs { BrowserTab, css }
import ./helpers/boxes { is_on_screen, open_sized }
import ./helpers/player { open_hard_tower, pencil, write_note }

with test_tabs

fn scrolled_by(tab: BrowserTab) -> F64 { -tab.bounding_box(css(".page")).y }

test "on a phone held sideways, a hint and its first step are on the screen" {
  set_time_limit(120s)
  (width, height) = each((915, 412), (667, 375))
  tab = open_sized("/?puzzle=guesthouse-1", width, height, is_touch: true)
  tab.tap("Hint")
  expect is_on_screen(tab, css("h2", text: "You can work out F"), height)
  expect is_on_screen(tab, "Show me how", height)
  tab.tap("Show me how")
  expect is_on_screen(tab, css("strong", text: "F must be from 10° to 30°."), height)
  expect is_on_screen(tab, "Next step", height) and tab.is_focused("Next step")
}

test "each step of a long hint is on the screen, and a tall window doesn't scroll" {
  set_time_limit(120s)
  (tab, height) = (open_hard_tower(), each(600, 900))
  tab.resize(1280, height)
  for _ in 0..8 {
    tab.press("?")
    expect is_on_screen(tab, css(".advice"), height)
    if height == 900 { expect scrolled_by(tab) == 0.0 }
  }
}

// Presses a key, after which the hint has to be on the screen, or its top if it's too tall. If the
// page scrolled, it stopped as soon as the hint's edge came in.
fn check_press(tab: BrowserTab, key: Str, height: Int) {
  before = scrolled_by(tab)
  tab.press(key)
  (hint, moved) = (tab.bounding_box(css(".advice")), scrolled_by(tab) - before)
  room_below = F64(height) - hint.y - hint.height
  if hint.height > F64(height) {
    expect hint.y.abs() < 1.0
  } else {
    expect is_on_screen(tab, css(".advice"), height)
    expect moved == 0.0 or hint.y < 1.0 or (moved > 0.0 and room_below < 1.0)
  }
}

// These have each of the page's layouts, and in the last one every step is too tall.
const windows = [(1280, 500), (915, 412), (820, 300), (360, 700), (667, 220), (320, 130)]

fn scroll_to_an_end(tab: BrowserTab, is_top: Bool) {
  tab.focus(if is_top { "Next number" } else { "Tricks of the trade, and keys" })
}

test "from anywhere on the page, each step forward or back scrolls just far enough" {
  set_time_limit(120s)
  (tab, (width, height)) = (open_hard_tower(), each(windows))
  tab.resize(width, height)

  // The last two ask again for a step that's already showing.
  for press in 0..10 {
    scroll_to_an_end(tab, press % 2 == 0)
    check_press(tab, "?", height)
  }

  for (button, presses) in [("Previous step", 6), ("Next step", 6)] {
    tab.focus(button)
    for _ in 0..presses { check_press(tab, "enter", height) }
  }
}

test "a hint about a mark or a note scrolls just far enough too" {
  set_time_limit(120s)
  (width, height) = each(windows)
  tab = open_sized("/", width, height, is_touch: true)
  for note in ["40 50", "30", ""] {
    if note == "" { pencil(tab, "E", "40") } else { write_note(tab, "E", note) }
    tab.focus("Hint")
    check_press(tab, "enter", height)
    expect tab.is_focused("Hint")
  }
}
