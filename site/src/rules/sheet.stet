// What the player has written, and how it's judged.
import json { Json }
import ./hint { Step }
import ./note { note_for, read_note, reads_as }
import ./plumbing { Node, Temperature, balances, is_balanced, shares }
import ./puzzle { Puzzle, has_one_solution }
import ./shortlist { Shortlist, is_among }

// A note is kept in the player's own words, and is read afresh as a shortlist or a jotting.
pub data Sheet { marks: Map<Int, Temperature> = Map(), notes: Map<Int, Text> = Map() }
Sheet is Json

// What the grid shows at each node. A pencil mark never covers a thermometer.
pub fn Sheet.grid(self, puzzle: Puzzle) -> List<Int?> {
  claim result.size == puzzle.nodes.size
  claim every at, reading in puzzle.thermometers { reading is none or result[at] == reading }
  claim every at, reading in puzzle.thermometers {
    if reading is none { result[at] == @marks.get(at).map(mark => Int(mark)) }
  }

  List.filled_by(puzzle.nodes.size, at => match puzzle.thermometers[at] {
    some(reading) => some(reading)
    none => @marks.get(at).map(mark => Int(mark))
  })
}

// The notes that hints read. One that's under a mark counts for nothing.
pub fn Sheet.shortlists(self, grid: [Int?]) -> Map<Int, Shortlist> {
  claim every at: Int {
    result.get(at)
      == if 0 <= at < grid.size and grid[at] is none { @shortlist_at(at) } else { none }
  }

  var found = Map<Int, Shortlist>()
  for at, shown in grid {
    if shown is none and @shortlist_at(at) is some(listed) { found[at] = listed }
  }

  found
}

fn Sheet.shortlist_at(self, at: Int) -> Shortlist? { read_note(try @notes.get(at)) }

// Writes what some steps of a hint have found into their junctions' notes.
pub fn Sheet.note_down(edit self, nodes: [Node], steps: [Step]) {
  // It changes no mark, no jotting and no inlet's note.
  claim identical(@marks, old @marks)
  claim every at, note in old @notes { read_note(note) is not none or @notes.get(at) == note }
  claim every at, node in nodes { not node.is_inlet() or @notes.get(at) == old @notes.get(at) }

  // Each note that it writes reads back as exactly what a step found. That has the true temperature
  // if the steps are a hint's, and has nothing that the note before it had crossed out.
  claim every at, note in @notes {
    (old @notes).get(at) == note or any step in steps { is_noted(step, at, note, old @notes) }
  }

  claim every at, _ in old @notes { @notes.has(at) }

  // A later step finds more than an earlier one, so it writes over it.
  before = copy self
  for step in steps {
    invariant every at, note in @notes {
      before.notes.get(at) == note or any one in steps { is_noted(one, at, note, before.notes) }
    }

    if not before.can_note(nodes, step) { continue }
    written = note_for(step.after)
    prove is_noted(step, step.target(), written, before.notes)
    @notes[step.target()] = written
  }
}

spec fn is_noted(step: Step, at: Int, note: Str, before: Map<Int, Text>) -> Bool {
  step.target() == at
    and reads_as(note, step.after)
    and (not before.has(at) or (read_note(before[at]) is some(was) and is_among(step.after, was)))
}

// Another tab may have changed the sheet since the hint was found, so this takes nothing on trust.
pub fn Sheet.can_note(self, nodes: [Node], step: Step) -> Bool {
  at = step.target()
  if nodes[at].is_inlet() or @marks.has(at) { return false }

  not @notes.has(at) or (@shortlist_at(at) is some(listed) and step.after.is_narrower_than(listed))
}

// A full grid is judged by the law and the thermometers, as the player would judge it.
pub fn is_finished(puzzle: Puzzle, grid: [Int?]) -> Bool {
  claim result
    == (grid.size == puzzle.solution.size
      and every at, shown in grid { shown == puzzle.solution[at] })

  if grid.size != puzzle.nodes.size or grid.has(none) { return false }
  answer = grid.map(shown => shown else panic("the grid is full"))
  fits = is_balanced(puzzle.nodes, answer)
    and every at, reading in puzzle.thermometers { reading is none or reading == answer[at] }

  // Whatever fits is the solution, since there's only one.
  prove if fits { answer == puzzle.solution } by { has_one_solution(puzzle, answer) }
  fits
}

pub type Verdict = open | balanced | leaking

// Whether the numbers round a junction add up. It never looks at the solution, so it gives nothing
// away.
pub fn verdict_at(nodes: [Node], grid: [Int?], at: Int) -> Verdict {
  require grid.size == nodes.size

  // A junction is judged as soon as it and all of its feeds are filled in.
  spec feeds = nodes[at].feeds
  spec is_ready = is_filled(grid, at) and every pipe in feeds { is_filled(grid, pipe.from) }
  claim (result == :open) == (feeds.is_empty() or not is_ready)

  // Then it leaks unless it's exactly their weighted average.
  claim if result != :open {
    (result == :balanced)
      == (feeds.sum(pipe => shares(pipe)) * (grid[at] else 0)
        == feeds.sum(pipe => shares(pipe) * (grid[pipe.from] else 0)))
  }

  // Right numbers never leak, whatever is blank, and whatever is wrong elsewhere on the grid.
  claim every truth: List<Int> {
    if balances(nodes, truth)
        and (grid[at] is none or grid[at] == truth[at])
        and every pipe in feeds {
          grid[pipe.from] is none or grid[pipe.from] == truth[pipe.from]
        } {
      result != :leaking
    }
  }

  if nodes[at].is_inlet() { return :open }
  temperature = grid[at] else return :open
  var sum = 0
  for pipe in nodes[at].feeds {
    sum += pipe.width.weight * (grid[pipe.from] else return :open)
  }

  if sum == nodes[at].total_weight() * temperature { :balanced } else { :leaking }
}

spec fn is_filled(grid: [Int?], at: Int) -> Bool { 0 <= at < grid.size and grid[at] is not none }
