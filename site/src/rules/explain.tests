import codec
import sha256
import ./building { Address, Building }
import ./equation { Reason, equations_of }
import ./generator { puzzle_at }
import ./note { read_note }
import ./puzzle { Puzzle }
import ./reader { Reader, Words, read_shorthand }
import ./samples { hut }
import ./shortlist { filling }
import ./span { between, either, exactly }

const inlet = either(10, 70)
const anything = between(10, 70)

pub fn words_of(step: Step, nodes: [Node]) -> Words {
  Words {
    title: method_of(step).title,
    junction: step.equation.junction,
    working: working(step, nodes),
    sentences: [argument(step), some(conclusion(step, nodes))].filter_map(it => it),
  }
}

// All the words for one step in the hut. `letters` names the target, and then the junction.
fn told(letters: Str, reason: Reason, before: [Span]) -> List<Text> {
  told_from(letters, reason, before.map(it => filling(it)))
}

fn told_from(letters: Str, reason: Reason, before: [Shortlist]) -> List<Text> {
  found = equations_of(hut())
    .first_where(it => "{name_of(it.target.at)}{name_of(it.junction)}" == letters)
  equation = found else panic("no pipe joins them")
  step = Step { equation, reason, before, after: hint.cross_out(equation, reason, before) }
  words = words_of(step, hut())
  [words.title] + words.working + words.sentences
}

expect told("EE", :range, [inlet, exactly(10), exactly(70), anything, anything, anything])
  == ["Averaging", "E = (2×10 + 70) ÷ 3", "E must be 30°."]

expect told("BE", :range, [inlet, inlet, exactly(70), anything, exactly(30), anything])
  == ["Working back", "30 = (2×B + 70) ÷ 3", "2×B = 20", "B runs cold."]

expect told("BE", :range, [inlet, inlet, inlet, anything, exactly(50), anything]) == [
  "Range",
  "50 = (2×B + C) ÷ 3",
  "2×B = 150 − C",
  "C is 10° or 70°, so 2×B is at least 80.",
  "An inlet is 10° or 70°, so B runs hot.",
]

expect told("EF", :range, [inlet, inlet, inlet, anything, anything, exactly(35)])[2..]
  == ["E = 70 − D", "D is from 10° to 70°, so E is at most 60.", "E must be from 10° to 60°."]

expect told("DF", :range, [inlet, inlet, inlet, anything, exactly(30), between(25, 35)])[2..]
  == ["D = 2×F − 30", "F is from 25° to 35°, so D is from 20 to 40.", "D must be from 20° to 40°."]

expect told("DD", :divisibility, [inlet, inlet, inlet, anything, anything, anything]) == [
  "Divisibility",
  "D = (A + B) ÷ 2",
  "2×D = A + B",
  "A is 10° or 70°, and B is 10° or 70°, so 2×D is 20, 80 or 140.",
  "D must be 10°, 40° or 70°.",
]

expect told("DF", :divisibility, [inlet, inlet, inlet, between(39, 41), exactly(30), anything])[3..]
  == ["F is a whole number, so D is even.", "We knew that D is 39°, 40° or 41°, so it must be 40°."]

expect told("DF", :divisibility, [inlet, inlet, inlet, anything, either(30, 39), exactly(35)])[3..]
  == [
    "E is 30° or 39°, so D is 4 more than a multiple of 9.",
    "D must be from 13° to 67° in steps of 9.",
  ]

expect remainder_text(between(-3, 9).times(2).plus(exactly(1))) == "odd"
expect remainder_text(between(-3, 9).times(3)) == "a multiple of 3"

expect shorthand(filling(inlet)) == "10 70" and shorthand(filling(between(20, 40))) == "20–40"
expect shorthand(filling(between(2, 14).times(5))) == "10 15 … 70"

fn noted(note: Str) -> Shortlist { read_note(note) else panic("that's a jotting") }

expect shorthand(noted("10 11 50 70")) == "10 11 50 70"
expect shorthand(noted("10-12 50 70")) == "5 left" and shorthand(noted("10-14")) == "10–14"
expect describe(noted("10-20/2 24")) == "10°, 12°, 14°, 16°, 18°, 20° or 24°"
expect describe(noted("10-20 50")).starts_with("10°, 11°, 12°")
expect describe(noted("10 12-70")) == "10° or from 12° to 70°"

expect describe(noted("10-30 33 34 40-70/3"))
  == "from 10° to 30°, 33°, 34° or from 40° to 70° in steps of 3"

// All the words for one step in the hut, when D, E and F have these shortlists.
fn told_of(letters: Str, reason: Reason, junctions: [Str]) -> List<Text> {
  told_from(letters, reason, List.filled(3, filling(inlet)) + junctions.map(it => noted(it)))
}

expect told_of("DD", :divisibility, ["10 39 41 70", "30", "35"])[4]
  == "We knew that D is 10°, 39°, 41° or 70°, so it must be 10° or 70°."

// E can't be 34°, so a list of totals would offer D a 36 that it can't be.
expect told_of("DF", :divisibility, ["10-70", "30 32 36", "35"])[3]
  == "E is 30°, 32° or 36°, so D is even."

// Follows hints to the end of a puzzle, and checks all that they say on the way.
pub fn read_every_hint(puzzle: Puzzle, marks: [Int?]) {
  var grid: List<Int?> = marks
  while hint.hint_for(puzzle, grid, Map()) is some(:chain(steps)) {
    var reader = Reader(puzzle.nodes, grid)
    for step in steps {
      reader.follow(words_of(step, puzzle.nodes))
      expect read_shorthand(shorthand(step.after)) == reader.options[step.target()]
    }

    last = steps[steps.size - 1]
    expect reader.options[last.target()] == [last.after.span.low]
    grid[last.target()] = last.after.span.low
  }

  expect grid == puzzle.solution.map(it => some(it))
}

test "the hints for real puzzles stand up to a careful reader" {
  set_time_limit(120s)
  puzzle = puzzle_at(Address { building: each(Building.all), number: each(1..26) })
  read_every_hint(puzzle, puzzle.thermometers)
}

test "hints stand up to a careful reader from any right marks" (
  address: Address,
  guessed: List<u8>,
) {
  set_time_limit(120s)
  puzzle = puzzle_at(address)
  var grid = copy puzzle.thermometers
  for guess in guessed { grid[guess % grid.size] = puzzle.solution[guess % grid.size] }

  read_every_hint(puzzle, grid)
}

// Tower No. 96 used to say "S is a whole number, so 2×M is 130, 135 or 140."
test "a list of values is never drawn from a number's just being whole" {
  set_time_limit(120s)
  puzzle = puzzle_at(Address { building: :tower, number: each(96, 1055, 5465, 7776, 8127) })
  read_every_hint(puzzle, puzzle.thermometers)
}

expect told("DF", :divisibility, [
  inlet,
  inlet,
  inlet,
  between(39, 41),
  exactly(30),
  between(34, 36),
])[3] == "F is a whole number, so D is even."

// Sums up every word of the hints that solve a building's first puzzles, when there are no notes.
fn fingerprint(building: Building, puzzles: Int) -> Text {
  var text = ""
  for number in 1..=puzzles {
    puzzle = puzzle_at(Address { building, number })
    var grid = copy puzzle.thermometers
    while hint.hint_for(puzzle, grid, Map()) is some(:chain(steps)) {
      for step in steps {
        words = words_of(step, puzzle.nodes)
        text.add(
          ([words.title, shorthand(step.after)] + words.working + words.sentences).join("\n")
        )
      }

      answer = hint.answer_of(steps)
      grid[answer.at] = answer.temperature
    }
  }

  codec.hex(sha256.sha256(text)[..6])
}

test "with no shortlists, the hints are those that players had before hints read notes" {
  set_time_limit(120s)
  expect Building.all.map(building => fingerprint(building, 25))
    == ["a142a5d8c489", "c102f49f6bbc", "a1685010f18f", "c5115b5e692b"]
}
