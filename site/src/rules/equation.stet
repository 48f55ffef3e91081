import ./deduction {
  Thought, can_cross_out, excess, fails_by_divisor, fails_by_range, has_no_move, is_pick, supposes,
}
import ./divisibility { divides }
import ./plumbing { Node, balances }
import ./span { Span, within }

part proofs/equation

pub data Term { at: Int, times: Int }

// One junction's average, rearranged so that the target stands alone and equals the sum of the
// rest. If C is the average of A and B, then the equation for A is 1 × A = 2 × C − 1 × B.
pub data Equation { junction: Int, target: Term, rest: List<Term> }

pub spec fn total_of(terms: [Term], temperatures: [Int]) -> Int {
  terms.sum(term => term.times * (temperatures.get(term.at) else 0))
}

pub spec fn holds(equation: Equation, temperatures: [Int]) -> Bool {
  total_of([equation.target], temperatures) == total_of(equation.rest, temperatures)
}

// How much more the right side comes to than the left.
spec fn gap(equation: Equation, temperatures: [Int]) -> Int {
  total_of(equation.rest, temperatures) - total_of([equation.target], temperatures)
}

// An equation is one junction's average, rearranged, and takes in nothing from any other.
pub spec fn is_rearranged(equation: Equation, nodes: [Node]) -> Bool {
  node = nodes.get(equation.junction) else return false
  (every pick: List<Int> { gap(equation, pick) == excess(equation.junction, node, pick) })
    or every pick: List<Int> {
      gap(equation, pick) == -excess(equation.junction, node, pick)
    }
}

// Each junction has an equation for itself, and one for each of its feeds.
pub fn equations_of(nodes: [Node]) -> List<Equation> {
  claim every temperatures: List<Int> {
    if balances(nodes, temperatures) {
      every equation in result { holds(equation, temperatures) }
    }
  }

  claim every equation in result { is_rearranged(equation, nodes) }

  var equations = List<Equation>()
  for at, node in nodes {
    invariant every equation in equations { is_rearranged(equation, nodes) }

    if node.is_inlet() { continue }
    average = average_at(at, node)
    equations.push(average)
    for place in 0..average.rest.size { equations.push(average.solved_for(place)) }
  }

  // Rearranging an average keeps it true.
  prove every temperatures: List<Int> {
    every equation in equations {
      if balances(nodes, temperatures) { holds(equation, temperatures) }
    }
  } by {
    rearranged_holds(equation, nodes, temperatures)
  }

  equations
}

pub fn average_at(junction: Int, node: Node) -> Equation {
  claim every pick: List<Int> { gap(result, pick) == excess(junction, node, pick) }

  Equation {
    junction,
    target: Term { at: junction, times: node.total_weight() },
    rest: node.feeds.map(pipe => Term { at: pipe.from, times: pipe.width.weight }),
  }
}

fn Equation.solved_for(self, place: Int) -> Equation {
  require 0 <= place < @rest.size
  claim result.junction == @junction
  claim every temperatures: List<Int> { gap(result, temperatures) == -gap(self, temperatures) }

  var rest: List<Term> = [@target]
  for other, term in @rest {
    invariant every temperatures: List<Int> {
      total_of(rest, temperatures) + total_of(@rest[..other], temperatures)
        == total_of(if other > place { [@target, @rest[place]] } else { [@target] }, temperatures)
    }

    if other != place { rest.push(Term { at: term.at, times: -term.times }) }
  }

  Equation { junction: @junction, target: @rest[place], rest }
}

// Whether each temperature is still among those that its span allows.
pub spec fn allows(spans: [Span], temperatures: [Int]) -> Bool {
  spans.size == temperatures.size and every at, span in spans { within(span, temperatures[at]) }
}

// Whether the spans still allow all that's on a player's lists.
pub spec fn covers(spans: [Span], lists: [List<Int>]) -> Bool {
  every pick: List<Int> {
    if is_pick(pick, lists) { allows(spans, pick) }
  }
}

// An equation has nothing more to tell a player if no range or step of its right side is news
// about its left.
pub spec fn is_spent(equation: Equation, lists: [List<Int>]) -> Bool {
  every total: Span {
    if encloses(total, equation.rest, lists) { encloses(total, [equation.target], lists) }
  }
}

spec fn encloses(total: Span, terms: [Term], lists: [List<Int>]) -> Bool {
  every pick: List<Int> {
    if is_pick(pick, lists) { within(total, total_of(terms, pick)) }
  }
}

// What the right-hand side could come to.
pub fn Equation.total(self, spans: [Span]) -> Span {
  claim every temperatures: List<Int> {
    if allows(spans, temperatures) { within(result, total_of(@rest, temperatures)) }
  }

  var total = span.exactly(0)
  for done, term in @rest {
    invariant every temperatures: List<Int> {
      if allows(spans, temperatures) { within(total, total_of(@rest[..done], temperatures)) }
    }

    part = spans[term.at].times(term.times)
    sum = total.plus(part)

    // The term is within its scaled span, so the longer sum is within the sum of the spans.
    prove every temperatures: List<Int> {
      if allows(spans, temperatures) { within(sum, total_of(@rest[..done + 1], temperatures)) }
    } by {
      span.product_is_within(spans[term.at], temperatures[term.at], term.times)
      span.sum_is_within(
        total,
        total_of(@rest[..done], temperatures),
        part,
        term.times * temperatures[term.at],
      )
    }

    total = sum
  }

  total
}

// These are the only two kinds of reasoning that a puzzle ever needs.
pub type Reason = range | divisibility

// What's left of the target's span, once one kind of reasoning has been applied to this equation.
pub fn Equation.narrow(self, reason: Reason, spans: [Span], target: Span) -> Span {
  // It never rules out a temperature that could be the true one.
  claim every temperatures: List<Int> {
    if holds(self, temperatures)
        and allows(spans, temperatures)
        and temperatures.get(@target.at) is some(truth)
        and within(target, truth) {
      within(result, truth)
    }
  }

  // Nor does it rule out one that a player would have to keep, as a search by trial would.
  claim every lists: List<List<Int>> {
    every pick: List<Int> {
      if is_spent(self, lists)
          and covers(spans, lists)
          and is_pick(pick, lists)
          and pick.get(@target.at) is some(listed)
          and within(target, listed) {
        within(result, listed)
      }
    }
  }

  total = @total(spans)
  kept = target.values().filter(n => match reason {
    :range => total.is_in_range(@target.times * n)
    :divisibility => total.is_in_step(@target.times * n)
  })

  // Nothing is kept only if the spans contradict each other, and then there's nothing to learn.
  span.around(kept) else target
}
