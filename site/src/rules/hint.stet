// Finds a short chain of reasoning that settles one more node.
import ./equation { Equation, Reason, allows, equations_of, holds }
import ./puzzle { Puzzle }
import ./shortlist { Shortlist, is_among }
import ./solver { all_hold, first_spans, next_round, solves }
import ./span { Span }

// `before` is what was known of every node, and `after` is what's then known of the target.
pub data Step { equation: Equation, reason: Reason, before: List<Shortlist>, after: Shortlist }

pub fn Step.target(self) -> Int { @equation.target.at }

// What the right-hand side of its equation could come to.
pub fn Step.total(self) -> Span { @equation.total(spans_of(@before)) }

pub type Hint =
  | mistake(at: Int)
  | wrong_note(at: Int)
  | lone_note(answer: Answer)
  | chain(steps: List<Step>)

// A move names its equation by position, so a search can only propose the building's own.
data Move { equation: Int, reason: Reason, effort: Int }

pub fn hint_for(puzzle: Puzzle, grid: [Int?], shortlists: Map<Int, Shortlist>) -> Hint? {
  require grid.size == puzzle.nodes.size

  // A hint only calls a mark a mistake if it is one.
  claim if result is some(:mistake(at)) { grid[at] is some(mark) and mark != puzzle.solution[at] }

  // And it never lets one pass.
  claim every at, shown in grid {
    if shown is some(mark) and mark != puzzle.solution[at] { result is some(:mistake(_)) }
  }

  // Once the marks are right, it points at a shortlist that leaves out the true temperature
  // whenever there is one. It's the earliest of them, and never a right one.
  spec are_marks_right = every at, shown in grid { shown is none or shown == puzzle.solution[at] }
  claim every at in 0..grid.size {
    if are_marks_right and is_wrong(shortlists, at, puzzle.solution) {
      result is some(:wrong_note(first)) and first <= at
    }
  }

  claim if result is some(:wrong_note(at)) { is_wrong(shortlists, at, puzzle.solution) }

  // What it offers from a shortlist of one is the true temperature of an empty node.
  claim if result is some(:lone_note(answer)) {
    grid[answer.at] is none and answer.temperature == puzzle.solution[answer.at]
  }

  // No step brings back a temperature that a shortlist has crossed out.
  claim if result is some(:chain(steps)) {
    every step in steps {
      if shortlists.get(step.target()) is some(listed) { is_among(step.after, listed) }
    }
  }

  // It has no more steps than it would without the shortlists.
  claim if result is some(:chain(steps)) {
    usual_chain(puzzle, grid) is some(usual)
      and steps.size <= usual.size
      and (shortlists.size > 0 or steps.size == usual.size)
  }

  // No step of a hint ever rules out the true temperature, in what it starts from or what it finds.
  claim if result is some(:chain(steps)) {
    every step in steps { is_true(step, puzzle.solution) }
  }

  for at, shown in grid {
    if shown is some(mark) and mark != puzzle.solution[at] { return :mistake(at) }
  }

  for at, truth in puzzle.solution {
    if shortlists.get(at) is some(listed) and not listed.has(truth) { return :wrong_note(at) }
  }

  plain = plain_lists(puzzle, grid)
  noted = List.filled_by(plain.size, at => match shortlists.get(at) {
    some(listed) => listed.shared_with(plain[at]) else panic("both have the true temperature")
    none => plain[at]
  })

  prove are_right(noted, puzzle.solution)
  for at, listed in noted {
    if grid[at] is none and listed.value() is some(temperature) {
      return :lone_note(Answer { at, temperature })
    }
  }

  equations = equations_of(puzzle.nodes)
  usual = try usual_chain(puzzle, grid)
  moves = if noted == plain { usual } else { no_longer_than(usual, equations, noted, puzzle.reach) }
  :chain(steps_of(moves, equations, noted))
}

// The node that a hint settles, and the number to pencil in there.
pub data Answer { at: Int, temperature: Int }

pub fn answer_of(steps: [Step]) -> Answer {
  // True steps never lead to a wrong number.
  claim every temperatures: List<Int> {
    if every step in steps { is_true(step, temperatures) } {
      temperatures.get(result.at) == result.temperature
    }
  }

  last = steps[steps.size - 1]
  temperature = last.after.value() else panic("a chain ends by settling a node")
  Answer { at: last.target(), temperature }
}

// What each node could be, going by the grid alone.
fn plain_lists(puzzle: Puzzle, grid: [Int?]) -> List<Shortlist> {
  claim result.size == puzzle.nodes.size
  claim if solves(puzzle.solution, puzzle.nodes, grid) { are_right(result, puzzle.solution) }

  first_spans(puzzle.nodes, grid).map(it => shortlist.filling(it))
}

fn usual_chain(puzzle: Puzzle, grid: [Int?]) -> List<Move>? {
  easiest_chain(equations_of(puzzle.nodes), plain_lists(puzzle, grid), puzzle.reach)
}

spec fn is_wrong(shortlists: Map<Int, Shortlist>, at: Int, solution: [Int]) -> Bool {
  shortlists.get(at) is some(listed) and solution.get(at) is some(truth) and not listed.has(truth)
}

spec fn is_true(step: Step, temperatures: [Int]) -> Bool {
  are_right(step.before, temperatures)
    and temperatures.get(step.target()) is some(truth)
    and step.after.has(truth)
}

spec fn are_right(lists: [Shortlist], temperatures: [Int]) -> Bool {
  lists.size == temperatures.size and every at, list in lists { list.has(temperatures[at]) }
}

fn spans_of(lists: [Shortlist]) -> List<Span> { lists.map(it => it.span) }

// What's left on the target's list, once one kind of reasoning has been applied to an equation.
pub fn cross_out(equation: Equation, reason: Reason, lists: [Shortlist]) -> Shortlist {
  claim is_among(result, lists[equation.target.at])
  claim every temperatures: List<Int> {
    if holds(equation, temperatures) and are_right(lists, temperatures) {
      result.has(temperatures[equation.target.at])
    }
  }

  target = lists[equation.target.at]
  target.inside(equation.narrow(reason, spans_of(lists), target.span))
}

fn steps_of(moves: [Move], equations: [Equation], first: [Shortlist]) -> List<Step> {
  claim every temperatures: List<Int> {
    if all_hold(equations, temperatures) and are_right(first, temperatures) {
      every step in result { is_true(step, temperatures) }
    }
  }

  claim result.size == moves.size
  claim every step in result {
    first.get(step.target()) is some(list) and is_among(step.after, list)
  }

  var steps = List<Step>(), lists: List<Shortlist> = first
  for move in moves {
    invariant lists.size == first.size and every at, list in lists { is_among(list, first[at]) }
    invariant every temperatures: List<Int> {
      if all_hold(equations, temperatures) and are_right(first, temperatures) {
        are_right(lists, temperatures) and every step in steps { is_true(step, temperatures) }
      }
    }

    equation = equations[move.equation]
    after = cross_out(equation, move.reason, lists)
    steps.push(Step { equation, reason: move.reason, before: lists, after })
    lists[equation.target.at] = after
  }

  steps
}

// The easiest chain from the shortlists can have more steps than the usual one. But the usual one
// still works, and only has to lose the steps that the player no longer needs.
fn no_longer_than(
  usual: [Move],
  equations: [Equation],
  noted: [Shortlist],
  reach: Int,
) -> List<Move> {
  if easiest_chain(equations, noted, reach) is some(fresh) and fresh.size <= usual.size {
    return fresh
  }

  goal = equations[usual[usual.size - 1].equation].target.at
  trimmed(usual, goal, equations, noted)
}

// Gathers every useful move, a round at a time, until some node is settled. Most of those moves
// will have had nothing to do with it, so they're then trimmed away. The search keeps only spans,
// since what's left of a node's list is all of its first list that's inside its span.
fn easiest_chain(equations: [Equation], first: [Shortlist], reach: Int) -> List<Move>? {
  var moves = List<Move>(), spans = spans_of(first), chains = List<List<Move>>()
  for _ in 0..reach {
    moves.append(useful_moves(equations, spans))
    found = next_round(equations, spans)
    spans = List.filled_by(first.size, at => first[at].inside(found[at]).span)
    for at, known in spans {
      if known.is_exact() and not first[at].is_exact() {
        chains.push(trimmed(moves, at, equations, first))
      }
    }

    if not chains.is_empty() { break }
  }

  chains.min_by(chain => chain.sum(move => move.effort))
}

// The moves that would narrow something, with the easiest first.
fn useful_moves(equations: [Equation], spans: [Span]) -> List<Move> {
  var moves = List<Move>()
  for place, equation in equations {
    target = spans[equation.target.at]
    unknowns = equation.rest.count(term => not spans[term.at].is_exact())
    for reason in Reason.all {
      if equation.narrow(reason, spans, target) == target { continue }
      effort = 2 * unknowns + if reason == :range { 2 } else { 3 }
      moves.push(Move { equation: place, reason, effort })
    }
  }

  moves.sorted_by(move => move.effort)
}

fn trimmed(moves: [Move], goal: Int, equations: [Equation], first: [Shortlist]) -> List<Move> {
  claim result.size <= moves.size

  var kept: List<Move> = moves
  for place in reverse 0..moves.size {
    move = kept.remove(place)
    if not settles(kept, goal, equations, first) { kept.insert(place, move) }
  }

  kept
}

fn settles(moves: [Move], goal: Int, equations: [Equation], first: [Shortlist]) -> Bool {
  var spans = spans_of(first)
  for move in moves {
    equation = equations[move.equation]
    at = equation.target.at
    found = equation.narrow(move.reason, spans, spans[at])
    if found != spans[at] { spans[at] = first[at].inside(found).span }
  }

  spans[goal].is_exact()
}
