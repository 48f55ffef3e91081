// The proofs are about a Puzzle, and a player only has the drawing. These tests read the drawing
// back in every building, and compare the two.
import test_tabs { BoundingBox, BrowserTab, css, open_tab, role }
import ./rules/plumbing { Width, name_of }
import ./rules/puzzle { Puzzle }
import ./tests/helpers/player { place_of, puzzle_named }

const slugs: List<Text> = [
  "cottage-2",
  "cottage-9999",
  "guesthouse-1",
  "guesthouse-9999",
  "hotel-1",
  "hotel-9999",
  "tower-7",
  "tower-9999",
]

test "the sample has pipes of each width in each direction, and as each of three feeds" {
  var slants = Set<(Int, Width)>(), turns = Set<(Int, Width)>()
  for slug in slugs {
    nodes = puzzle_named(slug).nodes
    for node in nodes {
      for turn, pipe in node.feeds {
        slants.add((node.column - nodes[pipe.from].column, pipe.width))
        turns.add((turn, pipe.width))
      }
    }
  }

  expect slants.size == 6 and turns.size == 6
}

fn check_pipes(tab: BrowserTab, puzzle: Puzzle) {
  places = List.filled_by(puzzle.nodes.size, at => place_of(tab, at))
  expect Set.of(places).size == places.size
  for at, node in puzzle.nodes {
    for pipe in node.feeds {
      line = "[d='M{places[pipe.from]}L{places[at]}']"
      run = ".board .pipe-{pipe.width.name}:has(.outline{line})"
      expect tab.count(css("{run} .copper{line}, {run} .bore{line}")) == 2
      expect tab.texts(css("{run} .collar")).join("") == if pipe.width == :wide { "×2" } else { "" }
    }
  }

  expect tab.count(css(".board .pipe")) == puzzle.nodes.sum(node => node.feeds.size)
}

test "each of a puzzle's pipes joins its own dials at its own width, and there are no others"
    with test_tabs {
  set_time_limit(120s)
  slug = each(slugs)
  (tab, puzzle) = (open_tab("/?puzzle={slug}"), puzzle_named(slug))
  check_pipes(tab, puzzle)

  // A phone spreads the rows out, and the pipes have to follow.
  was = place_of(tab, puzzle.nodes.size - 1)
  tab.resize(375, 800)
  expect place_of(tab, puzzle.nodes.size - 1) != was
  check_pipes(tab, puzzle)
}

test "no pipe is left over from the puzzle before" with test_tabs {
  set_time_limit(120s)
  tab = open_tab("/?puzzle=tower-7")
  tab.click("Next number")
  check_pipes(tab, puzzle_named("tower-8"))
  tab.click(role(:tab, "Hotel"))
  check_pipes(tab, puzzle_named("hotel-1"))
}

test "each collar sits on the middle of its own pipe" with test_tabs {
  set_time_limit(120s)
  tab = open_tab("/?puzzle=tower-7")
  pipes = tab.bounding_boxes(css(".board .pipe-wide .bore"))
  collars = tab.bounding_boxes(css(".board .collar circle"))
  expect collars.size == pipes.size
  for place, pipe in pipes {
    collar = collars[place]
    expect (2.0 * (collar.x - pipe.x) + collar.width - pipe.width).abs() < 2.0
    expect (2.0 * (collar.y - pipe.y) + collar.height - pipe.height).abs() < 2.0
  }
}

// The space between two round things.
fn clearance(one: BoundingBox, other: BoundingBox) -> F64 {
  across = one.x - other.x + (one.width - other.width) / 2.0
  down = one.y - other.y + (one.height - other.height) / 2.0
  (across * across + down * down).sqrt() - (one.width + other.width) / 2.0
}

test "on a desktop, each letter is clear of every collar, and far from an upright pipe's"
    with test_tabs {
  set_time_limit(120s)
  tab = open_tab("/?puzzle=tower-3")
  for (width, height) in [(1920, 1080), (1280, 800), (1024, 768)] {
    tab.resize(width, height)
    pipes = tab.bounding_boxes(css(".board .pipe-wide .bore"))
    letters = tab.bounding_boxes(css(".dial .letter"))
    expect pipes.count(pipe => pipe.height > 2.0 * pipe.width) == 2
    for place, collar in tab.bounding_boxes(css(".board .collar circle")) {
      is_upright = pipes[place].height > 2.0 * pipes[place].width
      room = if is_upright { collar.width } else { collar.width / 2.0 }
      expect letters.all(letter => clearance(letter, collar) >= room)
    }
  }
}

test "on a phone, no letter covers a collar" with test_tabs {
  set_time_limit(120s)
  tab = open_tab("/?puzzle={each("hotel-1", "tower-3")}")
  tab.resize(360, 700)
  letters = tab.bounding_boxes(css(".dial .letter"))
  for collar in tab.bounding_boxes(css(".board .collar circle")) {
    expect letters.all(letter => clearance(letter, collar) >= 1.0)
  }
}

// Feels for the edge of an upright pipe with the pointer, since a bounding box leaves out strokes.
fn half_thickness(tab: BrowserTab, x: Int, y: Int) -> Int {
  var offset = 0
  loop {
    tab.point_at(css(".board > svg"), F64(x + offset), F64(y))
    if tab.count(css(".pipe:hover")) == 0 { return offset }
    offset += 1
  }
}

// In Tower No. 3, a wide pipe runs straight down from G, and a narrow one from D.
test "a wide pipe is drawn at least half as thick again as a narrow one" with test_tabs {
  set_time_limit(120s)
  tab = open_tab("/?puzzle=tower-3")
  (wide, narrow) = (half_thickness(tab, 270, 295), half_thickness(tab, 456, 232))
  expect narrow > 0 and 2 * wide >= 3 * narrow
}

test "the dials show a puzzle's inlets and thermometers, and no other temperature" with test_tabs {
  set_time_limit(120s)
  slug = each(slugs)
  (tab, puzzle) = (open_tab("/?puzzle={slug}"), puzzle_named(slug))
  expect tab.texts(css(".dial .figure"))
    == puzzle.thermometers.map(reading => reading.map(it => "{it}°") else "?")
  for at, node in puzzle.nodes {
    expect tab.texts(css("#dial-{at} .letter")).join("") == name_of(at)
    expect (tab.count(css("#dial-{at}.inlet")) == 1) == node.feeds.is_empty()
    expect (tab.count(css("#dial-{at}.metered .gauge")) == 1)
      == (puzzle.thermometers[at] is not none)
  }
}

test "a bather stands under each bottom junction, and their mood is a true clue" with test_tabs {
  set_time_limit(120s)
  slug = each(slugs)
  (tab, puzzle) = (open_tab("/?puzzle={slug}"), puzzle_named(slug))
  for at, node in puzzle.nodes {
    shower = ".shower[transform='translate({place_of(tab, at)})']"
    said = tab.texts(css("{shower} .cry, {shower} .caption"))
    if puzzle.nodes.any(other => other.row > node.row) {
      expect said.is_empty()
    } else if puzzle.solution[at] < 40 {
      expect said == ["Brr!", "under 40°"]
    } else {
      expect said == ["Ow!", "over 40°"] and puzzle.solution[at] > 40
    }
  }
}
