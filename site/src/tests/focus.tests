// Where the keyboard's focus goes. A button that goes when it's pressed hands the focus on.
import test_tabs { BrowserTab, css, open_tab, role }
import ./helpers/player { dial, finish, open_hard_tower, pencil_marks }

with test_tabs

test "the arrow keys move the selection and the focus" {
  tab = open_tab("/")
  for (key, letter) in [("up", "E"), ("right", "F"), ("down", "J"), ("left", "H"), ("left", "H")] {
    tab.press(key)
    expect tab.is_focused(dial(letter)) and tab.attribute(dial(letter), "aria-current") == "true"
  }
}

// Presses Enter on each of a panel's buttons, including any that's added later.
fn check_buttons_of(tab: BrowserTab, panel: Str) {
  label = each(tab.texts(css("{panel} button")))
  tab.press_in(css("{panel} button", text: label), "enter")
  expect tab.count(css("button:focus")) == 1
  expect tab.count(css("{panel} button:focus")) == tab.count(css(panel))
}

test "each button of a hint leaves the focus on a button, and in the hint while that's open" {
  set_time_limit(120s)
  tab = open_tab("/?puzzle=tower-3")

  // With J at 40° the hint has a nudge and seven steps, and at 41° it points out the mistake.
  (mark, requests) = each(("40", 1), ("40", 2), ("40", 3), ("40", 7), ("40", 8), ("41", 1))
  pencil_marks(tab, "P70 T60 J{mark}")
  for _ in 0..requests { tab.press("?") }

  check_buttons_of(tab, ".advice")
}

test "each button of the finale leaves the focus on a button" {
  tab = open_tab("/")
  finish(tab, "cottage-1")
  if each(false, true) { tab.click(dial("A")) }
  check_buttons_of(tab, "[aria-labelledby='finale']")
}

test "when Previous step goes, Next step takes its focus" {
  set_time_limit(120s)
  tab = open_hard_tower()
  for _ in 0..4 { tab.press("?") }

  expect tab.texts(css(".advice small")) == ["step 3 of 7"]
  tab.press_in("Previous step", "enter")
  expect tab.texts(css(".advice small")) == ["step 2 of 7"] and tab.is_focused("Previous step")
  tab.press("enter")
  expect tab.texts(css(".advice small")) == ["step 1 of 7"] and tab.is_focused("Next step")
  tab.press("enter")
  expect tab.texts(css(".advice small")) == ["step 2 of 7"]
}

test "the finale's buttons leave the focus on the selected dial" {
  tab = open_tab("/")
  finish(tab, "cottage-1")
  tab.press_in(each("Next puzzle", "Play this one again"), "enter")
  expect tab.is_focused(css(".dial[aria-current]"))
}

test "the keyboard can step back past a finished puzzle" {
  tab = open_tab("/?puzzle=cottage-2")
  finish(tab, "cottage-2")
  tab.click("Next puzzle")
  tab.press_in("Previous number", "enter")
  tab.press("enter")
  expect tab.address() == "/?puzzle=cottage-1"
}

test "however a finished puzzle is reached, the focus stays where the player put it" {
  set_time_limit(120s)
  tab = open_tab("/?puzzle=cottage-2")
  finish(tab, "cottage-2")
  (way_out, way_back) = each(
    ("Previous number", "Next number"),
    ("Next number", "Previous number"),
    ("Next puzzle", "Puzzle No."),
    (role(:tab, "Hotel"), role(:tab, "Cottage")),
  )
  tab.click(way_out)
  tab.focus(way_back)
  if each(true, false) {
    tab.back()
  } else {
    if way_back == "Puzzle No." { tab.type(way_back, "2") }
    tab.press("enter")
  }

  expect tab.is_visible("The water's on!") and tab.is_focused(way_back)
}
