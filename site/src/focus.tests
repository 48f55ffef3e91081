// A button that goes when it's pressed hands the focus to another, so the keyboard can carry on.
import test_tabs { BrowserTab, css, open_tab }
import ./tests/helpers/player { dial, finish, pencil_marks }

with test_tabs

// Presses Enter on each of a panel's buttons, including any that's added later.
fn check_buttons_of(tab: BrowserTab, panel: Str) {
  label = each(tab.texts(css("{panel} button")))
  tab.press_in(css("{panel} button", text: label), "enter")
  expect tab.count(css("button:focus")) == 1
  expect tab.count(css("{panel} button:focus")) == tab.count(css(panel))
}

test "each button of a hint leaves the focus on a button, and in the hint while that's open" {
  set_time_limit(120s)
  tab = open_tab("/?puzzle=tower-3")

  // With J at 40° the hint has a nudge and seven steps, and at 41° it points out the mistake.
  (mark, requests) = each(("40", 1), ("40", 2), ("40", 3), ("40", 7), ("40", 8), ("41", 1))
  pencil_marks(tab, "P70 T60 J{mark}")
  for _ in 0..requests { tab.press("?") }

  check_buttons_of(tab, ".advice")
}

test "each button of the finale leaves the focus on a button" {
  tab = open_tab("/")
  finish(tab, "cottage-1")
  if each(false, true) { tab.click(dial("A")) }
  check_buttons_of(tab, "[aria-labelledby='finale']")
}
