import ./plumbing { cold, hot }
import ./span { Span, within }

// The temperatures that a node could still have, from the coldest up. Unlike a span, it can have
// gaps. `span` is the tightest one round them, which is all that range and divisibility go by.
pub type Shortlist { pub readonly temperatures: List<Int>, pub readonly span: Span }

// The temperatures that pass a test, or none if none does.
pub fn of(passes: fn(Int) -> Bool) -> Shortlist? {
  temperatures = List.filled_by(hot - cold + 1, n => cold + n).filter(n => passes(n))
  Shortlist { temperatures, span: try span.around(temperatures) }
}

pub fn filling(range: Span) -> Shortlist {
  of(n => range.has(n)) else panic("a node's span has a temperature")
}

pub fn Shortlist.has(self, temperature: Int) -> Bool { @temperatures.has(temperature) }

pub fn Shortlist.size(self) -> Int { @temperatures.size }

pub fn Shortlist.is_exact(self) -> Bool { @span.is_exact() }

pub fn Shortlist.value(self) -> Int? { @span.value() }

// Crosses out all that a span leaves out. If that's everything, then the two contradict each other,
// and there's nothing to learn.
pub fn Shortlist.inside(self, bounds: Span) -> Shortlist {
  temperatures = @temperatures.filter(n => bounds.has(n))
  Shortlist { temperatures, span: span.around(temperatures) else return self }
}

// What's on both lists, or none if nothing is.
pub fn Shortlist.shared_with(self, other: Shortlist) -> Shortlist? {
  of(n => @has(n) and other.has(n))
}

pub fn Shortlist.is_narrower_than(self, other: Shortlist) -> Bool {
  @temperatures.all(n => other.has(n)) and other.temperatures.any(n => not @has(n))
}

// Whether it skips any of its span's temperatures.
pub fn Shortlist.has_gaps(self) -> Bool { @span.values().any(n => not @has(n)) }
