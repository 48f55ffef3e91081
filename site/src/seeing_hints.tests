// A hint that the player has just asked for is on the screen.
import test_tabs { BrowserTab, css }
import ./player { is_on_screen, open_hard_tower, open_sized }

with test_tabs

fn scrolled_by(tab: BrowserTab) -> F64 { -tab.bounding_box(css(".page")).y }

test "on a phone held sideways, a hint and its first step are on the screen" {
  set_time_limit(120s)
  (width, height) = each((915, 412), (667, 375))
  tab = open_sized("/?puzzle=guesthouse-1", width, height, is_touch: true)
  tab.tap("Hint")
  expect is_on_screen(tab, css("h2", text: "You can work out F"), height)
  expect is_on_screen(tab, "Show me how", height)
  tab.tap("Show me how")
  expect is_on_screen(tab, css("strong", text: "F must be from 10° to 30°."), height)
  expect is_on_screen(tab, "Next step", height) and tab.is_focused("Next step")
}

test "each step of a long hint is on the screen, and a tall window doesn't scroll" {
  set_time_limit(120s)
  (tab, height) = (open_hard_tower(), each(600, 900))
  tab.resize(1280, height)
  for _ in 0..8 {
    tab.press("?")
    expect is_on_screen(tab, css(".advice"), height)
    if height == 900 { expect scrolled_by(tab) == 0.0 }
  }
}
