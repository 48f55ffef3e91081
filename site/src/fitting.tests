// From 320 pixels wide, the page never scrolls sideways, and each button stays inside its panel.
import test_tabs { BoundingBox, BrowserTab, css }
import ./player { dial, open_sized }

with test_tabs

fn is_inside(inner: BoundingBox, outer: BoundingBox) -> Bool {
  inner.x >= outer.x
    and inner.y >= outer.y
    and inner.x + inner.width <= outer.x + outer.width
    and inner.y + inner.height <= outer.y + outer.height
}

fn check_toolbar(tab: BrowserTab) {
  expect not tab.overflows_horizontally(css("html"))
  panel = tab.bounding_box(css(".panel:has(.toolbar)"))
  for name in ["Undo", "Redo", "Start over", "Hint"] {
    button = tab.bounding_box(name)
    expect is_inside(button, panel) and button.height == 44.0 and button.width >= 44.0
  }
}

test "on a small touch screen, the toolbar is inside its panel at its full size" {
  set_time_limit(120s)
  (width, height) = each((360, 700), (320, 600))
  tab = open_sized("/", width, height, is_touch: true)
  check_toolbar(tab)
  for letter in ["A", "E"] {
    tab.tap(dial(letter))
    check_toolbar(tab)
  }

  tab.visit("/?puzzle=tower-3")
  check_toolbar(tab)
}
