// Whatever is done to a finished building's taps, against a model of its water.
import json
import test_tabs { BrowserTab, css, open_tab, wait }
import ../rules/progress { Progress }
import ../rules/puzzle { Puzzle }
import ../rules/sheet { Sheet }
import ../rules/water_model { run_water }
import ./helpers/player { puzzle_named }
import ./helpers/saves { saved_text, store_save }

with test_tabs

type Stray = enter | c | h | n | backspace | delete | escape | up | down | left | right
type Gesture = click(inlet: u8) | space(inlet: u8) | click_any(node: u8) | key(Stray) | put_back
type Gestures = List<Gesture> where it.size <= 8

// It starts from a save, which is quicker than typing. That has a note under a mark.
fn open_solved(slug: Str, puzzle: Puzzle) -> BrowserTab {
  var sheet = Sheet {}, progress = Progress {}
  for at, temperature in puzzle.solution {
    if not puzzle.has_thermometer(at) { sheet.marks[at] = temperature }
  }

  sheet.notes[5] = "10 40 70"
  progress.sheets[slug] = sheet
  _ = progress.solved.add(slug)
  tab = open_tab("/?puzzle={slug}")
  store_save(tab, json.encode(progress))
  wait(5s)
  tab
}

fn check_water(tab: BrowserTab, puzzle: Puzzle, water: [Int]) {
  expect tab.texts(css(".dial .figure")) == water.map(it => "{it}°")
  feelings = puzzle.showers().map(at => {
    warmer_by = water[at] - puzzle.solution[at]
    if warmer_by > 0 { "too hot" } else if warmer_by < 0 { "too cold" } else { "just right" }
  })

  expect tab.texts(css(".caption")).join(", ") == feelings.join(", ")
  expect tab.count(css(".spray")) == puzzle.showers().size and tab.count(css(".leaking")) == 0
  expect tab.is_visible("The water's on!")
  expect tab.is_visible("Put the taps back") == (water != puzzle.solution)
}

// The words of the drawing and the finale, and the look and label of each dial.
fn picture(tab: BrowserTab, puzzle: Puzzle) -> List<Text> {
  var seen = tab.texts(css(".board, .news"))
  for at in 0..puzzle.nodes.size {
    for name in ["class", "style", "aria-label"] {
      seen.push(tab.attribute(css("#dial-{at}"), name) else "")
    }
  }

  seen
}

fn check_gestures(slug: Str, gestures: [Gesture]) {
  puzzle = puzzle_named(slug)
  inlets = List.filled_by(puzzle.nodes.size, at => at).filter(at => puzzle.nodes[at].is_inlet())
  tab = open_solved(slug, puzzle)
  (saved, finished) = (saved_text(tab), picture(tab, puzzle))

  var water = copy puzzle.solution, turns = List<Int>()
  for gesture in gestures {
    pressed = match gesture {
      :click(inlet) | :space(inlet) => some(inlets[Int(inlet) % inlets.size])
      :click_any(node) => some(Int(node) % water.size)
      else => none
    }

    if pressed is some(at) {
      dial = css("#dial-{at}")
      if gesture is :space(_) { tab.press_in(dial, "space") } else { tab.click(dial) }
      hot_inlets = inlets.sum(it => if (water[it] == 70) != (it == at) {
        2.pow(inlets.count(other => other < it))
      } else {
        0
      })

      if run_water(puzzle.nodes, hot_inlets) is some(after) {
        water = after
        turns.push(at)
      }
    } else if gesture is :key(key) {
      tab.press_in(css(".dial[tabindex='0']"), key.name)
    } else if water != puzzle.solution {
      tab.click("Put the taps back")
      water = puzzle.solution
      turns.clear()
    }

    check_water(tab, puzzle, water)
    expect saved_text(tab) == saved
  }

  // Inlet A turns in all of these puzzles, and two turns of it clear any refusal's reason.
  for at in turns.reversed() + [inlets[0], inlets[0]] { tab.click(css("#dial-{at}")) }

  expect picture(tab, puzzle) == finished and saved_text(tab) == saved
}

// Cottage No. 6 is quick to open, and refuses some turns.
test "the taps follow the model, save nothing, and can be retraced to the finished building" (
  gestures: Gestures,
) {
  set_time_limit(120s)
  check_gestures("cottage-6", gestures)
}

test "each inlet of each building is turned or refused as the model says" {
  set_time_limit(120s)
  slug = each("cottage-2", "guesthouse-1", "hotel-1", "tower-2", "tower-3")
  check_gestures(slug, List.filled_by(8, inlet => Gesture.click(u8(inlet))))
}
