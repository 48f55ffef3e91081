import test_tabs { css, open_tab, role, wait }
import ./tests/helpers/player { dial, figure, finish, nearly_finish, pencil }

with test_tabs

test "the water stays off for a full grid with a mistake, and comes on when that's mended" {
  tab = open_tab("/")
  nearly_finish(tab)
  pencil(tab, "K", "26")
  wait(5s)
  expect not tab.is_visible("The water's on!") and tab.count(css(".current, .spray")) == 0
  pencil(tab, "K", "25")
  expect tab.is_visible("The water's on!")
  wait(5s)
  expect tab.count(css(".current")) == 14 and tab.count(css(".spray")) == 4
  expect tab.texts(css(".caption")) == List.filled(4, "just right")
}

test "a finished grid keeps its marks through stray keys and presses, and through a reload" {
  tab = open_tab("/")
  nearly_finish(tab)
  pencil(tab, "K", "2533")
  tab.press("backspace")
  tab.press("?")
  tab.double_click(dial("A"))
  tab.reload()
  expect figure(tab, "K") == "25°" and figure(tab, "A") == "10°"
  expect tab.is_visible("The water's on!")
}

test "Enter after the last number lets the water run, and the next puzzle is a Tab away" {
  tab = open_tab("/")
  finish(tab, "cottage-1")
  tab.press("enter")
  wait(5s)
  expect tab.count(css(".spray")) == 4
  tab.press("tab")
  expect tab.is_focused("Next puzzle")
}

test "the next puzzle is dry, even if the water was still on its way down" {
  tab = open_tab("/")
  nearly_finish(tab)
  pencil(tab, "K", "25")
  wait(500ms)
  tab.click("Next puzzle")
  wait(5s)
  expect tab.address() == "/?puzzle=cottage-2" and tab.count(css(".current, .spray")) == 0
}

test "a building that's played again is counted once" {
  tab = open_tab("/")
  for _ in 0..2 {
    nearly_finish(tab)
    pencil(tab, "K", "25")
    wait(5s)
    expect tab.is_visible("You've plumbed 1 building.")
    tab.click("Play this one again")
    expect figure(tab, "K") == "?" and tab.count(css(".current, .spray")) == 0
  }
}

test "the finale's buttons leave the focus on the selected dial" {
  tab = open_tab("/")
  finish(tab, "cottage-1")
  tab.press_in(each("Next puzzle", "Play this one again"), "enter")
  expect tab.is_focused(css(".dial[aria-current]"))
}

test "the keyboard can step back past a finished puzzle" {
  tab = open_tab("/?puzzle=cottage-2")
  finish(tab, "cottage-2")
  tab.click("Next puzzle")
  tab.press_in("Previous number", "enter")
  tab.press("enter")
  expect tab.address() == "/?puzzle=cottage-1"
}

test "however a finished puzzle is reached, the focus stays where the player put it" {
  set_time_limit(120s)
  tab = open_tab("/?puzzle=cottage-2")
  finish(tab, "cottage-2")
  (way_out, way_back) = each(
    ("Previous number", "Next number"),
    ("Next number", "Previous number"),
    ("Next puzzle", "Puzzle No."),
    (role(:tab, "Hotel"), role(:tab, "Cottage")),
  )
  tab.click(way_out)
  tab.focus(way_back)
  if each(true, false) {
    tab.back()
  } else {
    if way_back == "Puzzle No." { tab.type(way_back, "2") }
    tab.press("enter")
  }

  expect tab.is_visible("The water's on!") and tab.is_focused(way_back)
}
