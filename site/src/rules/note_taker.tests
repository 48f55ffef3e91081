// Plays whole puzzles by hints, with all sorts of notes, and checks each hint on the way.
import random { Rng }
import ./building { Address, Building }
import ./explain { words_of }
import ./generator { puzzle_at }
import ./hint { Answer, Step, answer_of, hint_for }
import ./note { read_note }
import ./puzzle { Puzzle }
import ./reader { Reader }
import ./sheet { Sheet }

// What the player means by a note, which is sparse, dense, a range or in steps, and seldom wrong.
fn draw_list(truth: Int, edit rng: Rng) -> List<Int> {
  (kind, size, middle) = (rng.below(4), 2 + rng.below(20), truth + rng.below(12) / 11)
  var listed = List<Int>()
  for n in 10..=70 {
    is_listed = match kind {
      0 => rng.below(2 * size) == 0
      1 => rng.below(size) != 0
      2 => middle - size <= n <= middle + 22 - size
      else => (n - middle) % size == 0
    }

    if is_listed or n == min(middle, 70) { listed.push(n) }
  }

  listed
}

// `lists` has what the player means by each note that's a shortlist and isn't under a mark.
type Player { work: Sheet = Sheet {}, lists: Map<Int, List<Int>> = Map() }

fn Player.scribble(edit self, puzzle: Puzzle, edit rng: Rng) {
  for at, shown in @work.grid(puzzle) {
    if shown is not none or puzzle.nodes[at].is_inlet() or rng.below(4) != 0 { continue }
    if rng.below(6) == 0 {
      @work.notes[at] = "30?"
      _ = @lists.swap_remove(at)
    } else {
      @lists[at] = draw_list(puzzle.solution[at], edit rng)
      @work.notes[at] = @lists[at].map(n => "{n}").join(",")
    }
  }
}

fn Player.pencil_in(edit self, puzzle: Puzzle, answer: Answer) {
  expect @work.grid(puzzle)[answer.at] is none and answer.temperature == puzzle.solution[answer.at]
  @work.marks[answer.at] = answer.temperature
  _ = @lists.swap_remove(answer.at)
}

// The reader refuses a step that crosses out nothing, or brings anything back.
fn Player.read(self, puzzle: Puzzle, steps: [Step]) {
  grid = @work.grid(puzzle)
  var reader = Reader(puzzle.nodes, grid)
  for at, listed in @lists { reader.recall(at, listed) }

  for step in steps {
    expect step.before.map(it => it.temperatures) == reader.options
    reader.follow(words_of(step, puzzle.nodes))
    expect step.after.temperatures == reader.options[step.target()]
  }

  some(:chain(usual)) = hint_for(puzzle, grid, Map()) else panic("there's no usual chain")
  expect steps.size <= usual.size
  if @lists.size == 0 { expect steps == usual }
}

// Each junction without a jotting gets the last that was found of it, and nothing else changes.
fn Player.note_down(edit self, puzzle: Puzzle, steps: [Step]) {
  before = copy @work
  var is_offered = false
  @work.note_down(puzzle.nodes, steps)
  for step in steps {
    at = step.target()
    is_free = not puzzle.nodes[at].is_inlet() and before.notes.get(at) != "30?"
    expect before.can_note(puzzle.nodes, step) == is_free
    if is_free { @lists[at] = step.after.temperatures }
    is_offered = is_offered or is_free
  }

  expect (@work != before) == is_offered and @work.marks == before.marks
  for at in 0..puzzle.nodes.size {
    if @lists.has(at) and steps.any(step => step.target() == at) {
      expect read_note(@work.notes[at])?.temperatures == @lists[at]
      expect @lists[at].has(puzzle.solution[at])
    } else {
      expect @work.notes.get(at) == before.notes.get(at)
    }
  }
}

pub fn play_with_notes(puzzle: Puzzle, seed: Int) {
  var player = Player {}, rng = random.new(seed)
  player.scribble(puzzle, edit rng)
  loop {
    grid = player.work.grid(puzzle)
    wrong = player.lists.keys().filter(at => not player.lists[at].has(puzzle.solution[at])).min()
    lone = player.lists.keys().filter(at => player.lists[at].size == 1).min()
    match hint_for(puzzle, grid, player.work.shortlists(grid)) else break {
      :mistake(_) => panic("a right mark was called wrong")
      :wrong_note(at) => {
        expect wrong == at
        _ = player.work.notes.swap_remove(at)
        _ = player.lists.swap_remove(at)
      }
      :lone_note(answer) => {
        expect wrong is none and lone == answer.at
        player.pencil_in(puzzle, answer)
      }
      :chain(steps) => {
        expect wrong is none and lone is none
        player.read(puzzle, steps)
        if rng.below(2) == 0 {
          player.note_down(puzzle, steps[..1 + rng.below(steps.size)])
        } else {
          player.pencil_in(puzzle, answer_of(steps))
        }

        if rng.below(3) == 0 { player.scribble(puzzle, edit rng) }
      }
    }
  }

  expect player.work.grid(puzzle) == puzzle.solution.map(it => some(it))
}

test "whatever the notes say, hints lead to the solution" (address: Address, seed: u32) {
  set_time_limit(120s)
  play_with_notes(puzzle_at(address), seed)
}

test "hints read notes in every building" {
  set_time_limit(120s)
  play_with_notes(puzzle_at(Address { building: each(Building.all), number: each(1..11) }), 1)
}
