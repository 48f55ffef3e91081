import test_tabs { css, open_tab, role }
import ./tests/helpers/player { dial, figure }

with test_tabs

test "the tips open and close, and keep their keys from the grid" {
  tab = open_tab("/")
  tab.click(dial("A"))
  tab.click("Tricks of the trade, and keys")
  expect tab.is_visible(role(:dialog))
  expect tab.count(css("dialog b", text: "Shortlists.")) == 1
  tab.press("h")
  tab.press("escape")
  expect not tab.is_visible(role(:dialog)) and figure(tab, "A") == "?"
}

test "random clicks and keys never break the page" {
  set_time_limit(120s)
  tab = open_tab(each("/", "/?puzzle=hotel-5"))
  tab.run_random_steps(80)
}
