// What a hint says and shows, and when it closes.
import test_tabs { BrowserTab, css, open_tab, role }
import ../rules/algebra { node_named }
import ../rules/reader { Reader, Words, read_shorthand }
import ./helpers/player { dial, figure, open_hard_tower, pencil, place_of, puzzle_named, take_hint }

with test_tabs

test "a hint starts as a nudge, then explains, and then writes the number" {
  set_time_limit(120s)
  tab = open_tab("/")
  tab.click("Hint")
  expect tab.texts(css(".advice h2, .advice p"))
    == ["You can work out A", "Start with the pipes that meet at H. It takes 1 step."]
  expect tab.count(css(".glow[d$='L84 322']")) == 2 and tab.count(css(".finding")) == 0
  tab.click("Show me how")
  expect tab.texts(css(".working div")) == ["20 = (A + E) ÷ 2", "A = 40 − E"]
  expect tab.texts(css(".advice h2, .advice p")) == [
    "Range",
    "E is from 10° to 70°, so A is at most 30.",
    "An inlet is 10° or 70°, so A runs cold.",
  ]
  expect figure(tab, "A") == "?"

  // The number goes where the hint says, even if the player has wandered off and begun to type.
  pencil(tab, "F", "4")
  tab.click("Pencil in 10°")
  expect figure(tab, "A") == "10°" and figure(tab, "F") == "?" and tab.count(css(".advice")) == 0
  expect tab.is_focused("Hint")
}

test "a longer hint shows what it has found on the board" {
  set_time_limit(120s)
  tab = open_hard_tower()
  for _ in 0..3 { tab.press("?") }

  // N = (D + 40) / 2, and 2R = 110 - Q - 2L.
  expect tab.texts(css(".advice h2")) == ["Range step 2 of 7"]
  expect tab.texts(css(".finding")) == ["25 55", "10–40"]
  expect tab.has_text(dial("N"), "25 55") and tab.has_text(dial("R"), "10–40")
  expect tab.count(css(".glow")) == 3 and tab.count(css(".glow[d$='L208 502']")) == 3
  tab.click("Previous step")
  expect tab.texts(css(".advice h2")) == ["Divisibility step 1 of 7"]
  expect tab.texts(css(".finding")) == ["25 55"]
  tab.click("Close the hint")
  expect tab.count(css(".advice, .finding")) == 0
}

test "a hint points out a wrong mark before it reasons from anything" {
  set_time_limit(120s)
  tab = open_tab("/")
  pencil(tab, "E", "30")
  pencil(tab, "G", "414")
  tab.click("Hint")
  expect tab.has_text(css(".advice p"), "at G can't fit")
  tab.click("Rub it out")
  expect figure(tab, "E") == "30°" and figure(tab, "G") == "?"
}

test "a hint closes when the grid or the puzzle changes" {
  set_time_limit(120s)
  tab = open_tab("/?puzzle=tower-3")
  pencil(tab, "P", "70")
  tab.click("Hint")
  tab.click("Show me how")
  match each(0..4) {
    0 => pencil(tab, "T", "60")
    1 => tab.click("Undo")
    2 => tab.press("escape")
    else => tab.click(role(:tab, "Cottage"))
  }

  expect tab.count(css(".advice, .finding")) == 0
}

test "Escape drops half a number first, and only then closes the hint" {
  set_time_limit(120s)
  tab = open_tab("/")
  tab.click("Hint")
  tab.click("Show me how")
  pencil(tab, "E", "3")
  expect figure(tab, "E") == "3_"
  tab.press("escape")
  expect figure(tab, "E") == "?" and tab.is_visible("An inlet is 10° or 70°, so A runs cold.")
  tab.press("escape")
  expect tab.count(css(".advice")) == 0 and tab.is_focused(dial("E"))
}

test "hints alone turn the water on in every building" {
  set_time_limit(120s)
  tab = open_tab("/?puzzle={each("cottage", "guesthouse", "hotel", "tower")}-2")
  for _ in 0..tab.count(css(".unknown")) { take_hint(tab) }

  expect tab.is_visible("The water's on!")
}

// The step that's on the screen. `places` has where each dial stands.
fn words_shown(tab: BrowserTab, places: [Text]) -> Words {
  lit = places.find_where(place => tab.count(css(".glow[d$='L{place}']")) > 0)
  Words {
    title: tab.texts(css(".advice h2"))[0].cut_text(" step").0,
    junction: lit else panic("no pipes are lit"),
    working: tab.texts(css(".working div")),
    sentences: tab.texts(css(".advice p")),
  }
}

test "what the page shows of each hint leads a careful reader to the number that it offers" {
  set_time_limit(120s)
  (tab, puzzle) = (open_tab("/?puzzle=tower-96"), puzzle_named("tower-96"))
  places = List.filled_by(puzzle.nodes.size, at => place_of(tab, at))
  while tab.count(css(".unknown")) > 0 {
    grid = tab.texts(css(".dial .figure")).map(it => it.trim_suffix("°").to_int())
    var reader = Reader(puzzle.nodes, grid)
    tab.click("Hint")
    letter = tab.texts(css(".advice h2"))[0].replace("You can work out ", "")
    while not tab.has_text(css(".advice .primary"), "Pencil in") {
      tab.click(css(".advice .primary"))
      reader.follow(words_shown(tab, places))
      tagged = tab.texts(css(".dial:has(.finding) .letter"))
      expect tab.texts(css(".finding")).map(it => read_shorthand(it))
        == tagged.map(it => reader.options[node_named(it)])
    }

    truth = puzzle.solution[node_named(letter)]
    expect reader.options[node_named(letter)] == [truth]
    tab.click("Pencil in {truth}°")
    expect figure(tab, letter) == "{truth}°"
  }

  expect tab.is_visible("The water's on!")
}
