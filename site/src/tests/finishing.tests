// A finished grid turns the water on, and is counted as solved.
import test_tabs { css, open_tab, wait }
import ./helpers/player { dial, figure, finish, nearly_finish, pencil, pencil_marks }

with test_tabs

test "the water stays off for a full grid with a mistake, and comes on when that's mended" {
  tab = open_tab("/")
  nearly_finish(tab)
  pencil(tab, "K", "26")
  wait(5s)
  expect not tab.is_visible("The water's on!") and tab.count(css(".current, .spray")) == 0
  pencil(tab, "K", "25")
  expect tab.is_visible("The water's on!")
  wait(5s)
  expect tab.count(css(".current")) == 14 and tab.count(css(".spray")) == 4
  expect tab.texts(css(".caption")) == List.filled(4, "just right")
}

test "a finished grid keeps its marks through stray keys and presses, and through a reload" {
  tab = open_tab("/")
  nearly_finish(tab)
  pencil(tab, "K", "2533")
  tab.press("backspace")
  tab.press("?")
  tab.double_click(dial("A"))
  tab.reload()
  expect figure(tab, "K") == "25°" and figure(tab, "A") == "10°"
  expect tab.is_visible("The water's on!")
}

test "the next puzzle is dry, even if the water was still on its way down" {
  tab = open_tab("/")
  nearly_finish(tab)
  pencil(tab, "K", "25")
  wait(500ms)
  tab.click("Next puzzle")
  wait(5s)
  expect tab.address() == "/?puzzle=cottage-2" and tab.count(css(".current, .spray")) == 0
}

test "a building that's played again is counted once" {
  tab = open_tab("/")
  for _ in 0..2 {
    nearly_finish(tab)
    pencil(tab, "K", "25")
    wait(5s)
    expect tab.is_visible("You've plumbed 1 building.")
    tab.click("Play this one again")
    expect figure(tab, "K") == "?" and tab.count(css(".current, .spray")) == 0
  }
}

test "a building stays counted when Undo takes its last number back" {
  tab = open_tab("/")
  pencil_marks(tab, "A10 B70 C10 D70 E30 F50 G40 J60 K25")
  wait(5s)
  expect tab.is_visible("The water's on!")
  tab.press("ctrl+z")
  expect figure(tab, "K") == "?" and not tab.is_visible("The water's on!")
  expect tab.count(css(".current, .spray")) == 0
  tab.reload()
  tab.click("Next number")
  finish(tab, "cottage-2")
  expect tab.is_visible("You've plumbed 2 buildings.")
}
