// The proofs are about a Puzzle, and a player only has the drawing. These tests read the drawing
// back in every building, and compare the two.
import test_tabs { BoundingBox, BrowserTab, css, open_tab, role }
import ../rules/plumbing { Width, name_of }
import ../rules/puzzle { Puzzle }
import ./helpers/player { dial, pencil, place_of, puzzle_named }

with test_tabs

test "the first cottage shows its two thermometers, and nothing else of its solution" {
  tab = open_tab("/")
  expect tab.texts(css(".dial .letter")).join("") == "ABCDEFGHJKL"
  expect tab.texts(css(".dial .figure")).join(" ") == "? ? ? ? ? ? ? 20° ? ? 55°"
  expect tab.texts(css(".dial.metered .letter")) == ["H", "L"]
  expect tab.texts(css(".dial.inlet .letter")) == ["A", "B", "C", "D"]
}

test "each pipe is drawn between the right nodes, at the right width" {
  tab = open_tab("/")
  (a, b, c, d) = ("84 142", "208 142", "332 142", "456 142")
  (e, f, g) = ("146 232", "270 232", "394 232")
  (h, j, k, l) = ("84 322", "208 322", "332 322", "456 322")
  for (from, to) in [(a, e), (b, f)] {
    expect tab.count(css(".pipe-wide .outline[d='M{from}L{to}']")) == 1
  }

  for (from, to) in [
    (b, e),
    (c, f),
    (c, g),
    (d, g),
    (a, h),
    (e, h),
    (b, j),
    (f, j),
    (c, k),
    (g, k),
    (g, l),
    (d, l),
  ] {
    expect tab.count(css(".pipe-narrow .outline[d='M{from}L{to}']")) == 1
  }

  expect tab.count(css(".board .pipe")) == 14
}

test "each bather feels the water that really reaches them" {
  tab = open_tab("/")

  // The showers run at 20°, 60°, 25° and 55°.
  expect tab.texts(css(".shower .caption")) == ["under 40°", "over 40°", "under 40°", "over 40°"]
  expect tab.texts(css(".shower .cry")) == ["Brr!", "Ow!", "Brr!", "Ow!"]
  expect tab.count(css("[aria-label='The bather under J is scalded']")) == 1
}

fn middle(box: BoundingBox) -> F64 { box.x + box.width / 2.0 }

test "a pipe ends at its own dials, and a bather stands under their own junction" {
  set_time_limit(120s)
  tab = open_tab("/")
  tab.resize(each(1280, 375), 800)
  (top, bottom) = (tab.bounding_box(dial("B")), tab.bounding_box(dial("J")))
  diagonal = tab.bounding_box(css(".pipe:has(.outline[d^='M270'][d*='L208'])"))
  tub = tab.bounding_box(css("[aria-label^='The bather under J'] rect.enamel"))
  feed = tab.bounding_box(dial("F"))
  expect (middle(top) - middle(bottom)).abs() < 1.0 and top.y < feed.y < bottom.y
  expect (middle(diagonal) - (middle(feed) + middle(bottom)) / 2.0).abs() < 1.0
  expect (2.0 * diagonal.y + diagonal.height - (feed.y + bottom.y + bottom.height)).abs() < 2.0
  expect (middle(tub) - middle(bottom)).abs() < 1.0
}

test "the pipes into the selected junction are lit" {
  tab = open_tab("/")
  tab.click(dial("F"))
  expect tab.count(css(".glow")) == 2 and tab.count(css(".glow[d$='L270 232']")) == 2
}

test "the pipes out of a node take its color" {
  tab = open_tab("/")
  pencil(tab, "A", "10")
  expect tab.count(css(".board .bore:not(.dry)")) == 2
  expect tab.count(css(".bore[d^='M84 142'][stroke^='hsl(205 ']")) == 2
  expect tab.count(css(".supply.shut")) == 1 and tab.count(css(".supply.hot.shut")) == 1
}

const slugs: List<Text> = [
  "cottage-2",
  "cottage-9999",
  "guesthouse-1",
  "guesthouse-9999",
  "hotel-1",
  "hotel-9999",
  "tower-7",
  "tower-9999",
]

test "the sample has pipes of each width in each direction, and as each of three feeds" {
  var slants = Set<(Int, Width)>(), ranks = Set<(Int, Width)>()
  for slug in slugs {
    nodes = puzzle_named(slug).nodes
    for node in nodes {
      for rank, pipe in node.feeds {
        slants.add((node.column - nodes[pipe.from].column, pipe.width))
        ranks.add((rank, pipe.width))
      }
    }
  }

  expect slants.size == 6 and ranks.size == 6
}

fn check_pipes(tab: BrowserTab, puzzle: Puzzle) {
  places = List.filled_by(puzzle.nodes.size, at => place_of(tab, at))
  expect Set.of(places).size == places.size
  for at, node in puzzle.nodes {
    for pipe in node.feeds {
      line = "[d='M{places[pipe.from]}L{places[at]}']"
      run = ".board .pipe-{pipe.width.name}:has(.outline{line})"
      expect tab.count(css("{run} .copper{line}, {run} .bore{line}")) == 2
      expect tab.texts(css("{run} .collar")).join("") == if pipe.width == :wide { "×2" } else { "" }
    }
  }

  expect tab.count(css(".board .pipe")) == puzzle.nodes.sum(node => node.feeds.size)
}

test "each of a puzzle's pipes joins its own dials at its own width, and there are no others" {
  set_time_limit(120s)
  slug = each(slugs)
  (tab, puzzle) = (open_tab("/?puzzle={slug}"), puzzle_named(slug))
  check_pipes(tab, puzzle)

  // A phone spreads the rows out, and the pipes have to follow.
  was = place_of(tab, puzzle.nodes.size - 1)
  tab.resize(375, 800)
  expect place_of(tab, puzzle.nodes.size - 1) != was
  check_pipes(tab, puzzle)
}

test "no pipe is left over from the puzzle before" {
  set_time_limit(120s)
  tab = open_tab("/?puzzle=tower-7")
  tab.click("Next number")
  check_pipes(tab, puzzle_named("tower-8"))
  tab.click(role(:tab, "Hotel"))
  check_pipes(tab, puzzle_named("hotel-1"))
}

test "each collar sits on the middle of its own pipe" {
  set_time_limit(120s)
  tab = open_tab("/?puzzle=tower-7")
  pipes = tab.bounding_boxes(css(".board .pipe-wide .bore"))
  collars = tab.bounding_boxes(css(".board .collar circle"))
  expect collars.size == pipes.size
  for place, pipe in pipes {
    collar = collars[place]
    expect (2.0 * (collar.x - pipe.x) + collar.width - pipe.width).abs() < 2.0
    expect (2.0 * (collar.y - pipe.y) + collar.height - pipe.height).abs() < 2.0
  }
}

// Feels for the edge of an upright pipe with the pointer, since a bounding box leaves out strokes.
fn half_thickness(tab: BrowserTab, x: Int, y: Int) -> Int {
  var offset = 0
  loop {
    tab.point_at(css(".board > svg"), F64(x + offset), F64(y))
    if tab.count(css(".pipe:hover")) == 0 { return offset }
    offset += 1
  }
}

// In Tower No. 3, a wide pipe runs straight down from G, and a narrow one from D.
test "a wide pipe is drawn at least half as thick again as a narrow one" {
  set_time_limit(120s)
  tab = open_tab("/?puzzle=tower-3")
  (wide, narrow) = (half_thickness(tab, 270, 295), half_thickness(tab, 456, 232))
  expect narrow > 0 and 2 * wide >= 3 * narrow
}

test "the dials show a puzzle's inlets and thermometers, and no other temperature" {
  set_time_limit(120s)
  slug = each(slugs)
  (tab, puzzle) = (open_tab("/?puzzle={slug}"), puzzle_named(slug))
  expect tab.texts(css(".dial .figure"))
    == puzzle.thermometers.map(reading => reading.map(it => "{it}°") else "?")
  for at, node in puzzle.nodes {
    expect tab.texts(css("#dial-{at} .letter")).join("") == name_of(at)
    expect (tab.count(css("#dial-{at}.inlet")) == 1) == node.feeds.is_empty()
    expect (tab.count(css("#dial-{at}.metered .gauge")) == 1)
      == (puzzle.thermometers[at] is not none)
  }
}

test "a bather stands under each bottom junction, and their mood is a true clue" {
  set_time_limit(120s)
  slug = each(slugs)
  (tab, puzzle) = (open_tab("/?puzzle={slug}"), puzzle_named(slug))
  for at, node in puzzle.nodes {
    shower = ".shower[transform='translate({place_of(tab, at)})']"
    said = tab.texts(css("{shower} .cry, {shower} .caption"))
    if puzzle.nodes.any(other => other.row > node.row) {
      expect said.is_empty()
    } else if puzzle.solution[at] < 40 {
      expect said == ["Brr!", "under 40°"]
    } else {
      expect said == ["Ow!", "over 40°"] and puzzle.solution[at] > 40
    }
  }
}
