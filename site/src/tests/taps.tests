// Trying the taps of a finished building. helpers/player.tests has the pipes of Cottage No. 1.
import test_tabs { BrowserTab, css, open_blank_tab, open_tab, wait }
import ../views/layout
import ./helpers/player { dial, figure, finish, nearly_finish, pencil, place_of, puzzle_named }
import ./helpers/saves { saved_text }

with test_tabs

const solved = "10 70 10 70 30 50 40 20 60 25 55"
const all_singing = "just right, just right, just right, just right"

const invitation = "Try turning an inlet, and see who feels it downstairs."

fn finale() -> Text { css("[aria-labelledby='finale']") }

fn open_finished(slug: Str) -> BrowserTab {
  tab = open_tab("/?puzzle={slug}")
  finish(tab, slug)
  wait(5s)
  tab
}

fn dials(tab: BrowserTab) -> Text { tab.texts(css(".dial .figure")).join(" ").replace("°", "") }

fn figures(tab: BrowserTab, letters: Str) -> Text {
  letters.words().list().map(letter => figure(tab, letter)).join(" ")
}

fn tubs(tab: BrowserTab) -> Text { tab.texts(css(".caption")).join(", ") }

test "a click turns an inlet, and the dials and the bathers below it follow" {
  tab = open_finished("cottage-1")
  tab.click(dial("A"))
  expect dials(tab) == "70 70 10 70 70 50 40 70 60 25 55" and tab.count(css(".leaking")) == 0
  expect tab.texts(css(".dial .word")) == ["hot", "hot", "cold", "hot"]
  expect tab.name_of(dial("H")) == "Thermometer H, 70°"
  expect tubs(tab) == "too hot, just right, just right, just right"
  tab.click(dial("D"))
  expect dials(tab) == "70 70 10 10 70 50 10 70 60 10 10"
  expect tubs(tab) == "too hot, just right, too cold, too cold"
  expect tab.texts(css(".cry")) == ["Ow!", "Ahh!", "Brr!", "Brr!"]
  expect tab.count(css("[aria-label='The bather under K is shivering']")) == 1
  expect tab.count(css(".spray")) == 4 and tab.count(css(".mixer.hot")) == 4
  tab.click(dial("A"))
  expect dials(tab) == "10 70 10 10 30 50 10 20 60 10 10"
  expect tubs(tab) == "just right, just right, too cold, too cold"
}

test "a turn reaches the bathers at once, while the water is still on its way down" {
  tab = open_tab("/")
  finish(tab, "cottage-1")
  expect tubs(tab) == "under 40°, over 40°, under 40°, over 40°"
  tab.click(dial("A"))
  expect tubs(tab) == "too hot, just right, just right, just right"
  tab.click(dial("A"))
  expect tubs(tab) == all_singing and tab.count(css(".current")) == 14
}

test "the keyboard reaches an inlet, where Space alone turns it" {
  tab = open_finished("cottage-1")
  saved = saved_text(tab)
  tab.press("shift+tab")
  expect tab.is_focused(dial("K")) and tab.count(css(".dial[tabindex='0']")) == 1
  for (key, letter) in [("up", "G"), ("left", "F"), ("up", "B")] {
    tab.press(key)
    expect tab.is_focused(dial(letter))
  }

  for key in ["enter", "c", "1", "0", "backspace", "h"] {
    tab.press(key)
    expect dials(tab) == solved and saved_text(tab) == saved
  }

  tab.press("space")
  for key in ["enter", "h", "7", "0", "backspace"] { tab.press(key) }

  expect dials(tab) == "10 10 10 70 10 10 40 10 10 25 55"
  expect tubs(tab) == "too cold, too cold, just right, just right"
  tab.press("tab")
  expect tab.is_focused("Put the taps back")
  tab.press("enter")
  expect dials(tab) == solved and tubs(tab) == all_singing and tab.is_focused("Next puzzle")
}

test "Tab reaches a board that was already finished when it opened" {
  tab = open_finished("cottage-1")
  tab.reload()
  tab.press_in("Tricks of the trade, and keys", "shift+tab")
  for _ in 0..2 { tab.press("shift+tab") }

  expect tab.is_focused(dial("H"))
}

test "a screen reader hears each temperature that changes" {
  tab = open_finished("cottage-1")
  heard = css("#water-news[role='status']")
  expect tab.count(heard) == 1 and tab.texts(heard).join("") == ""
  tab.click(dial("A"))
  expect tab.texts(heard) == ["A is now 70°. E is now 70°. H is now 70°."]
  tab.click(dial("D"))
  expect tab.texts(heard) == ["D is now 10°. G is now 10°. K is now 10°. L is now 10°."]
  tab.click(dial("D"))
  tab.click("Put the taps back")
  expect tab.texts(heard) == ["A is now 10°. E is now 30°. H is now 20°."]
  tab.click("Next puzzle")
  expect tab.texts(heard).join("") == ""
}

test "one tap of a finger turns an inlet" {
  set_time_limit(120s)
  tab = open_blank_tab()
  tab.add_touch_screen()
  tab.visit("/")
  finish(tab, "cottage-1")
  tab.tap(dial("A"))
  expect figures(tab, "A E H") == "70° 70° 70°"
}

test "a click on a junction or a thermometer turns nothing" {
  tab = open_finished("cottage-1")
  tab.click(dial(each("E", "H")))
  expect dials(tab) == solved
}

test "the pipes and the supplies take the new water" {
  tab = open_finished("cottage-1")
  tab.click(dial("B"))
  water = [10, 10, 10, 70, 10, 10, 40, 10, 10, 25, 55]
  for at, node in puzzle_named("cottage-1").nodes {
    for pipe in node.feeds {
      bore = css(".bore[d='M{place_of(tab, pipe.from)}L{place_of(tab, at)}']")
      expect tab.attribute(bore, "stroke") == "hsl({layout.hue(water[pipe.from])} 80% 62%)"
    }
  }

  expect tab.count(css(".supply.hot.shut")) == 3 and tab.count(css(".supply.cold.shut")) == 1
}

test "a turn isn't saved, and the taps go back on a reload or when another puzzle opens" {
  tab = open_finished("cottage-1")
  saved = saved_text(tab)
  tab.click(dial("C"))
  expect dials(tab) == "10 70 70 70 30 70 70 20 70 70 70"
  expect saved_text(tab) == saved and tab.stored_keys(:local).size == 1
  expect tab.is_visible("You've plumbed 1 building.")
  tab.reload()
  expect dials(tab) == solved
  tab.click(dial("C"))
  tab.click("Next number")
  tab.click("Previous number")
  expect dials(tab) == solved
}

test "a turn isn't carried from one finished building to another" {
  tab = open_finished("guesthouse-3")
  guesthouse = dials(tab)
  tab.click("Cottage")
  finish(tab, "cottage-1")
  tab.click(dial("A"))
  tab.back()
  expect dials(tab) == guesthouse
  tab.click(dial("C"))
  tab.forward()
  expect dials(tab) == solved
}

test "a turn isn't a step of Undo, and the taps go back when the grid is unfinished" {
  tab = open_tab("/")
  nearly_finish(tab)
  pencil(tab, "K", "25")
  tab.click(dial("A"))
  tab.press("ctrl+z")
  expect dials(tab) == "10 70 10 70 30 50 40 20 60 ? 55" and not tab.is_visible("The water's on!")
  expect tubs(tab) == "under 40°, over 40°, under 40°, over 40°"
  expect tab.count(css(".current, .spray, .mixer")) == 0
  tab.press("ctrl+shift+z")
  expect dials(tab) == solved and tab.is_visible("The water's on!")
  wait(5s)
  expect tubs(tab) == all_singing
}

test "each tab has its own taps, which go back when another tab clears the grid" {
  tab = open_finished("cottage-1")
  other = open_tab("/?puzzle=cottage-1")
  tab.click(dial("A"))
  other.click(dial("D"))
  expect figures(tab, "A D") == "70° 70°" and figures(other, "A D") == "10° 10°"
  other.click("Play this one again")
  expect dials(tab) == "? ? ? ? ? ? ? 20 ? ? 55"
  other.click("Undo")
  expect dials(tab) == solved and dials(other) == solved
}

test "two inlets of a guesthouse are turned together" {
  tab = open_finished("guesthouse-3")
  expect figures(tab, "Q R S T") == "46° 15° 35° 31°"
  tab.click(dial("C"))
  expect figures(tab, "Q R S T") == "50° 45° 60° 34°"
  expect tubs(tab) == "too hot, too hot, too hot, too hot"
  tab.click(dial("D"))
  expect figures(tab, "Q R S T") == "50° 40° 35° 13°"
  expect tubs(tab) == "too hot, too hot, just right, too cold"
}

test "a tower's side inlets turn, and playing it again brings back its thermometers' readings" {
  tab = open_finished("tower-3")
  tab.click(dial("K"))
  tab.click(dial("P"))
  expect figures(tab, "K Q U V P T X Y") == "70° 50° 60° 28° 10° 20° 37° 15°"
  expect tubs(tab) == "too hot, too hot, just right, too cold, too cold"
  tab.click("Play this one again")
  expect dials(tab) == "{"? ".repeat(19)}22 ? ? 65"
}

fn why_stuck(tab: BrowserTab) -> Text { tab.texts(css(".news [role='alert']")).join("") }

// Turning B of Tower No. 3 would make R (2×30 + 35) ÷ 3.
const b_is_refused = "B won't turn, since R wouldn't be a whole number of degrees."

test "an inlet won't turn if a junction wouldn't be a whole number" {
  tab = open_finished("tower-3")
  tab.click(dial("K"))
  before = dials(tab)
  tab.click(dial("B"))
  expect dials(tab) == before and why_stuck(tab) == b_is_refused
  expect tab.texts(css(".dial:has(.lock) .letter")) == ["B"]
  tab.click(dial("P"))
  expect figure(tab, "P") == "10°" and why_stuck(tab) == "" and tab.count(css(".lock")) == 0
}

test "a refusal's reason goes when the taps go back" {
  tab = open_finished("tower-3")
  tab.click(dial("K"))
  tab.click(dial("B"))
  expect why_stuck(tab) == b_is_refused
  match each("button", "undo", "visit") {
    "button" => tab.click("Put the taps back")
    "undo" => for keys in ["ctrl+z", "ctrl+shift+z"] { tab.press(keys) }
    else => for button in ["Next number", "Previous number"] { tab.click(button) }
  }

  expect tab.is_visible(invitation) and why_stuck(tab) == ""
}

test "where no inlet will turn, the finale says so and invites nothing" {
  tab = open_finished("guesthouse-106")
  expect tab.has_text(finale(), "No inlet here will turn") and not tab.is_visible(invitation)
  before = dials(tab)
  for letter in "A B C D E".words() {
    tab.click(dial(letter))
    expect dials(tab) == before and why_stuck(tab).starts_with("{letter} won't turn")
  }
}

test "the finale invites a turn, and while there is one it offers to put the taps back" {
  tab = open_finished("cottage-1")
  expect tab.is_visible(invitation) and not tab.is_visible("Put the taps back")
  for letter in ["B", "D"] {
    tab.click(dial(letter))
    expect tab.is_visible("The water's on!") and not tab.has_text(finale(), "singing")
  }

  tab.click("Put the taps back")
  expect dials(tab) == solved and tubs(tab) == all_singing
  expect tab.has_text(finale(), "everyone is singing") and tab.is_focused("Next puzzle")
  expect not tab.is_visible("Put the taps back")
}

// "Play this one again" doesn't ask, so it mustn't slide under the second click.
test "a double click on Put the taps back presses nothing else" {
  set_time_limit(120s)
  tab = open_finished("tower-3")
  for width in [1280, 820, 600, 360] {
    tab.resize(width, 1200)
    for letter in ["K", "B"] { tab.click(dial(letter)) }

    was = tab.bounding_box("Put the taps back")
    tab.click("Put the taps back")
    expect tab.bounding_boxes(css(".news button")).all(it => it.y >= was.y + was.height)
  }
}
