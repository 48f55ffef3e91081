// Where a notice is, and when it goes. The tests of links and of damaged saves say when one comes.
import test_tabs { BrowserTab, css, open_tab, role, wait }
import ./helpers/boxes { is_on_screen, open_sized }
import ./helpers/notices { bad_link, lost_save, notices }
import ./helpers/player { dial, sign }
import ./helpers/saves { store_save }

with test_tabs

// Opens a bad link, with a save of which a part is damaged.
fn open_both(tab: BrowserTab) {
  store_save(tab, `{"sheets":{"hotel-4":"soap"},"visits":["tower-3"]}`)
  tab.visit("/?puzzle=igloo-3")
  expect notices(tab) == [bad_link("Tower No. 3"), lost_save]
}

test "each notice stays until it's dismissed, which leaves the focus on the selected dial" {
  tab = open_tab("/")
  open_both(tab)
  tab.click(role(:tab, "Tower"))
  wait(10m)
  tab.click(css("#warnings > :first-child button"))
  expect notices(tab) == [lost_save] and tab.is_focused(dial("V"))
  tab.click("Dismiss")
  expect notices(tab).is_empty()
}

test "the notices go when another puzzle opens, and don't come back" {
  tab = open_tab("/")
  open_both(tab)
  tab.click(each("Next number", role(:tab, "Hotel")))
  expect notices(tab).is_empty()
  tab.back()
  expect sign(tab) == "Tower No. 3" and notices(tab).is_empty()
}

test "the notices are on the first screen, and cover nothing" {
  set_time_limit(120s)
  (width, height) = each((320, 600), (667, 375), (1280, 800))
  tab = open_sized("/", width, height, is_touch: true)
  open_both(tab)
  expect is_on_screen(tab, css("#warnings"), height) and not tab.overflows_horizontally(css("html"))
  others = tab.bounding_boxes(css("header, main"))
  expect not others.any(other => other.overlaps(tab.bounding_box(css("#warnings"))))
}

test "a notice is on the screen after a reload from the foot of the page" {
  set_time_limit(120s)
  tab = open_sized("/", 320, 600)
  tab.focus("Tricks of the trade, and keys")
  wait(2s)
  expect not is_on_screen(tab, css("h1"), 600)
  store_save(tab, "soap", is_heard: false)
  tab.reload()
  wait(100ms)
  expect is_on_screen(tab, css("#warnings"), 600)
}
