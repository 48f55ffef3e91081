// From 320 pixels wide, the page never scrolls sideways, and each button stays inside its panel.
import test_tabs { BrowserTab, css }
import ./tests/helpers/boxes { is_inside, open_sized }
import ./tests/helpers/player { dial, finish, pencil, write_note }

with test_tabs

fn check_toolbar(tab: BrowserTab) {
  expect not tab.overflows_horizontally(css("html"))
  panel = tab.bounding_box(css(".panel:has(.toolbar)"))
  for name in ["Undo", "Redo", "Start over", "Hint"] {
    button = tab.bounding_box(name)
    expect is_inside(button, panel) and button.height == 44.0 and button.width >= 44.0
  }
}

test "on a small touch screen, the toolbar is inside its panel at its full size" {
  set_time_limit(120s)
  (width, height) = each((360, 700), (320, 600))
  tab = open_sized("/", width, height, is_touch: true)
  check_toolbar(tab)
  for letter in ["A", "E"] {
    tab.tap(dial(letter))
    check_toolbar(tab)
  }

  tab.visit("/?puzzle=tower-3")
  check_toolbar(tab)
}

// Phones, and each side of each width at which the layout changes.
const widths = [320, 340, 360, 375, 390, 511, 512, 767, 768, 895, 896]

// This goes by what's on the page, so it covers any panel or button that's added later.
fn check_every_width(tab: BrowserTab) {
  for width in widths {
    tab.resize(width, 600)
    expect not tab.overflows_horizontally(css("html, .panel, dialog"))
    panels = tab.bounding_boxes(css(".panel"))
    expect panels.all(it => it.x >= 0.0 and it.x + it.width <= F64(width))
    for control in tab.bounding_boxes(css(".panel button, .panel input")) {
      expect panels.any(panel => is_inside(control, panel))
    }
  }
}

test "each screen fits each width, by touch or by mouse" {
  set_time_limit(120s)
  tab = open_sized("/?puzzle=tower-3", 896, 600, is_touch: each(true, false))
  check_every_width(tab)
  pencil(tab, "A", "40")
  check_every_width(tab)
  write_note(tab, "W", "W".repeat(200))
  check_every_width(tab)
  for _ in 0..3 { tab.press("?") }

  check_every_width(tab)
  tab.click("Start over")
  check_every_width(tab)
  tab.click("Keep them")
  tab.click("Tricks of the trade, and keys")
  check_every_width(tab)
  tab.visit("/?puzzle=cottage-1")
  finish(tab, "cottage-1")
  tab.click(dial("A"))
  check_every_width(tab)
}
