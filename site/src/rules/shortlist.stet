import ./plumbing { cold, hot }
import ./span { Span, is_rising, within }

// The temperatures that a node could still have, from the coldest up. Unlike a span, it can have
// gaps. `span` is the tightest one round them, which is all that range and divisibility go by.
pub type Shortlist { pub readonly temperatures: List<Int>, pub readonly span: Span }
  claim not @temperatures.is_empty()
  claim every n in @temperatures { cold <= n <= hot and within(@span, n) }
  claim is_rising(@temperatures)

pub spec fn is_among(some_of: Shortlist, all_of: Shortlist) -> Bool {
  every n in some_of.temperatures { all_of.has(n) }
}

pub spec fn is_same(one: Shortlist, other: Shortlist) -> Bool {
  is_among(one, other) and is_among(other, one)
}

// The temperatures that pass a test, or none if none does.
pub fn of(passes: fn(Int) -> Bool) -> Shortlist? {
  claim every n: Int {
    (result is some(listed) and listed.has(n)) == (cold <= n <= hot and passes(n))
  }

  temperatures = span.between(cold, hot).values().filter(n => passes(n))
  Shortlist { temperatures, span: try span.around(temperatures) }
}

pub fn filling(range: Span) -> Shortlist {
  claim every n: Int { result.has(n) == (cold <= n <= hot and within(range, n)) }

  of(n => range.has(n)) else panic("a node's span has a temperature")
}

pub fn Shortlist.has(self, temperature: Int) -> Bool { @temperatures.has(temperature) }

pub fn Shortlist.size(self) -> Int { @temperatures.size }

pub fn Shortlist.is_exact(self) -> Bool { @span.is_exact() }

pub fn Shortlist.value(self) -> Int? {
  claim if result is some(only) {
    every n in @temperatures { n == only }
  }

  @span.value()
}

// Crosses out all that a span leaves out. If that's everything, then the two contradict each other,
// and there's nothing to learn.
pub fn Shortlist.inside(self, bounds: Span) -> Shortlist {
  claim is_among(result, self)
  claim every n in @temperatures { result.has(n) or not within(bounds, n) }

  temperatures = @temperatures.filter(n => bounds.has(n))
  Shortlist { temperatures, span: span.around(temperatures) else return self }
}

// What's on both lists, or none if nothing is.
pub fn Shortlist.shared_with(self, other: Shortlist) -> Shortlist? {
  claim every n: Int {
    (result is some(both) and both.has(n)) == (@has(n) and other.has(n))
  }

  of(n => @has(n) and other.has(n))
}

pub fn Shortlist.is_narrower_than(self, other: Shortlist) -> Bool {
  @temperatures.all(n => other.has(n)) and other.temperatures.any(n => not @has(n))
}

// Whether it skips any of its span's temperatures.
pub fn Shortlist.has_gaps(self) -> Bool {
  claim result or every n: Int { @has(n) == within(@span, n) }

  @span.values().any(n => not @has(n))
}
