import ./plumbing { Node, balances }
import ./span { Span, within }

pub data Term { at: Int, times: Int }

// One junction's average, rearranged so that the target stands alone and equals the sum of the
// rest. If C is the average of A and B, then the equation for A is 1 × A = 2 × C − 1 × B.
pub data Equation { junction: Int, target: Term, rest: List<Term> }

pub spec fn total_of(terms: [Term], temperatures: [Int]) -> Int {
  terms.sum(term => term.times * (temperatures.get(term.at) else 0))
}

pub spec fn holds(equation: Equation, temperatures: [Int]) -> Bool {
  total_of([equation.target], temperatures) == total_of(equation.rest, temperatures)
}

// Each junction has an equation for itself, and one for each of its feeds.
pub fn equations_of(nodes: [Node]) -> List<Equation> {
  claim every temperatures: List<Int> {
    if balances(nodes, temperatures) {
      every equation in result { holds(equation, temperatures) }
    }
  }

  var equations = List<Equation>()
  for at, node in nodes {
    if node.is_inlet() { continue }
    average = average_at(at, node)
    equations.push(average)
    for place in 0..average.rest.size { equations.push(average.solved_for(place)) }
  }

  equations
}

pub fn average_at(junction: Int, node: Node) -> Equation {
  Equation {
    junction,
    target: Term { at: junction, times: node.total_weight() },
    rest: node.feeds.map(pipe => Term { at: pipe.from, times: pipe.width.weight }),
  }
}

fn Equation.solved_for(self, place: Int) -> Equation {
  require 0 <= place < @rest.size
  claim every temperatures: List<Int> { holds(result, temperatures) == holds(self, temperatures) }

  var rest: List<Term> = [@target]
  for other, term in @rest {
    invariant every temperatures: List<Int> {
      total_of(rest, temperatures) + total_of(@rest[..other], temperatures)
        == total_of(if other > place { [@target, @rest[place]] } else { [@target] }, temperatures)
    }

    if other != place { rest.push(Term { at: term.at, times: -term.times }) }
  }

  Equation { junction: @junction, target: @rest[place], rest }
}

// Whether each temperature is still among those that its span allows.
pub spec fn allows(spans: [Span], temperatures: [Int]) -> Bool {
  spans.size == temperatures.size and every at, span in spans { within(span, temperatures[at]) }
}

// What the right-hand side could come to.
pub fn Equation.total(self, spans: [Span]) -> Span {
  claim every temperatures: List<Int> {
    if allows(spans, temperatures) { within(result, total_of(@rest, temperatures)) }
  }

  var total = span.exactly(0)
  for done, term in @rest {
    invariant every temperatures: List<Int> {
      if allows(spans, temperatures) { within(total, total_of(@rest[..done], temperatures)) }
    }

    part = spans[term.at].times(term.times)
    sum = total.plus(part)

    // The term is within its scaled span, so the longer sum is within the sum of the spans.
    prove every temperatures: List<Int> {
      if allows(spans, temperatures) { within(sum, total_of(@rest[..done + 1], temperatures)) }
    } by {
      span.product_is_within(spans[term.at], temperatures[term.at], term.times)
      span.sum_is_within(
        total,
        total_of(@rest[..done], temperatures),
        part,
        term.times * temperatures[term.at],
      )
    }

    total = sum
  }

  total
}

// These are the only two kinds of reasoning that a puzzle ever needs.
pub type Reason = range | divisibility

// What's left of the target's span, once one kind of reasoning has been applied to this equation.
pub fn Equation.narrow(self, reason: Reason, spans: [Span], target: Span) -> Span {
  // It never rules out a temperature that could be the true one.
  claim every temperatures: List<Int> {
    if holds(self, temperatures)
        and allows(spans, temperatures)
        and temperatures.get(@target.at) is some(truth)
        and within(target, truth) {
      within(result, truth)
    }
  }

  total = @total(spans)
  kept = target.values().filter(n => match reason {
    :range => total.is_in_range(@target.times * n)
    :divisibility => total.is_in_step(@target.times * n)
  })

  // Nothing is kept only if the spans contradict each other, and then there's nothing to learn.
  span.around(kept) else target
}
