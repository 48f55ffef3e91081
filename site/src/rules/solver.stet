// Fills a grid the way that a person would: by range and divisibility, and never by guessing.
import ./deduction { has_no_move, is_pick, is_plausible, starts_from }
import ./equation {
  Equation, Reason, allows, covers, equations_of, holds, is_spent, no_move_leaves_it_spent,
}
import ./plumbing { Node, balances, cold, hot }
import ./span { Span, within }

// Whether these temperatures obey the law and match every one that's known.
pub spec fn solves(temperatures: [Int], nodes: [Node], known: [Int?]) -> Bool {
  balances(nodes, temperatures)
    and known.size == nodes.size
    and every at, reading in known { reading is none or reading == temperatures[at] }
}

// What each node could be, before any reasoning.
pub fn first_spans(nodes: [Node], known: [Int?]) -> List<Span> {
  claim every temperatures: List<Int> {
    if solves(temperatures, nodes, known) { allows(result, temperatures) }
  }

  claim every pick: List<Int> {
    if is_plausible(pick, nodes, known) { allows(result, pick) }
  }

  List.filled_by(nodes.size, at => match known[at] {
    some(temperature) => span.exactly(temperature)
    none if nodes[at].is_inlet() => span.either(cold, hot)
    none => span.between(cold, hot)
  })
}

// One round of reasoning. Each equation sees only what was known when the round began, so a round
// carries news across one junction and no further.
pub fn next_round(equations: [Equation], spans: [Span]) -> List<Span> {
  claim every temperatures: List<Int> {
    if all_hold(equations, temperatures) and allows(spans, temperatures) {
      allows(result, temperatures)
    }
  }

  claim every lists: List<List<Int>> {
    if all_spent(equations, lists) and covers(spans, lists) { covers(result, lists) }
  }

  var next: List<Span> = spans
  for equation in equations {
    at = equation.target.at
    if next[at].is_exact() { continue }
    in_range = equation.narrow(:range, spans, next[at])
    next[at] = equation.narrow(:divisibility, spans, in_range)
  }

  next
}

pub spec fn all_hold(equations: [Equation], temperatures: [Int]) -> Bool {
  every equation in equations { holds(equation, temperatures) }
}

pub spec fn all_spent(equations: [Equation], lists: [List<Int>]) -> Bool {
  every equation in equations { is_spent(equation, lists) }
}

// Reasons until something new is settled, or for `reach` rounds, and returns all that's then known.
fn settle_more(nodes: [Node], equations: [Equation], known: [Int?], reach: Int) -> List<Int?> {
  claim every temperatures: List<Int> {
    if all_hold(equations, temperatures) and solves(temperatures, nodes, known) {
      solves(temperatures, nodes, result)
    }
  }

  claim every lists: List<List<Int>> {
    if all_spent(equations, lists) and starts_from(lists, nodes, known) {
      starts_from(lists, nodes, result)
    }
  }

  var spans = first_spans(nodes, known)
  for _ in 0..reach {
    invariant every lists: List<List<Int>> {
      if all_spent(equations, lists) and starts_from(lists, nodes, known) { covers(spans, lists) }
    }

    spans = next_round(equations, spans)
    if spans.count(it => it.is_exact()) > known_count(known) { break }
  }

  spans.map(it => it.value())
}

pub fn known_count(known: [Int?]) -> Int { known.count(it => it is not none) }

// Fills in as much as reasoning can. `reach` is how many junctions one chain of reasoning may cross
// before it has to settle a number, and that's what makes a puzzle hard.
pub fn fill(nodes: [Node], readings: [Int?], reach: Int) -> List<Int?> {
  // Every solution agrees with all that's filled in.
  claim every temperatures: List<Int> {
    if solves(temperatures, nodes, readings) { solves(temperatures, nodes, result) }
  }

  // A player who has run out of moves has found all of it too.
  claim every lists: List<List<Int>> {
    if has_no_move(nodes, lists) and starts_from(lists, nodes, readings) {
      starts_from(lists, nodes, result)
    }
  }

  equations = equations_of(nodes)

  // The equations can't tell such a player anything new.
  prove every lists: List<List<Int>> {
    every equation in equations {
      if has_no_move(nodes, lists) { is_spent(equation, lists) }
    }
  } by {
    no_move_leaves_it_spent(equation, nodes, lists)
  }

  var known: List<Int?> = readings
  loop {
    more = settle_more(nodes, equations, known, reach)
    if known_count(more) == known_count(known) { return known }
    known = more
  }
}

pub fn can_fill(nodes: [Node], readings: [Int?], reach: Int) -> Bool {
  // A grid that reasoning can fill has no second solution.
  claim every one: List<Int> {
    every other: List<Int> {
      if result and solves(one, nodes, readings) and solves(other, nodes, readings) { one == other }
    }
  }

  // And range and divisibility don't run out of moves on it while there's a choice left.
  claim every lists: List<List<Int>> {
    if result and has_no_move(nodes, lists) and starts_from(lists, nodes, readings) {
      every one: List<Int> {
        every other: List<Int> {
          if is_pick(one, lists) and is_pick(other, lists) { one == other }
        }
      }
    }
  }

  fill(nodes, readings, reach).all(it => it is not none)
}
