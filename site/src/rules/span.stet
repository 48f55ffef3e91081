import ./divisibility { divides, divides_scaled, divides_sum, divides_through }

// A span is what's known about a number: its range, and what divides its distance from the bottom
// of that range. So the span from 10 to 70 in steps of 20 is "10, 30, 50 or 70". A number that's
// known exactly has a step of 0.
pub type Span { pub readonly low: Int, pub readonly high: Int, pub readonly step: Int }
  claim @step >= 0 and divides(@step, @high - @low)

pub spec fn within(span: Span, n: Int) -> Bool {
  span.low <= n <= span.high and divides(span.step, n - span.low)
}

pub spec fn is_rising(numbers: [Int]) -> Bool {
  every later in 0..numbers.size {
    every earlier in 0..later { numbers[earlier] < numbers[later] }
  }
}

pub fn exactly(n: Int) -> Span { Span { low: n, high: n, step: 0 } }

pub fn either(low: Int, high: Int) -> Span {
  require low < high

  Span { low, high, step: high - low }
}

pub fn between(low: Int, high: Int) -> Span { Span { low, high, step: 1 } }

pub fn Span.is_exact(self) -> Bool { @low == @high }

pub fn Span.value(self) -> Int? {
  if @is_exact() { @low } else { none }
}

pub fn Span.is_in_range(self, n: Int) -> Bool { @low <= n <= @high }

pub fn Span.is_in_step(self, n: Int) -> Bool {
  if @step == 0 { n == @low } else { (n - @low) % @step == 0 }
}

pub fn Span.has(self, n: Int) -> Bool {
  claim result == within(self, n)

  @is_in_range(n) and @is_in_step(n)
}

pub fn Span.values(self) -> List<Int> {
  claim every n: Int { result.has(n) == within(self, n) }
  claim is_rising(result)

  var values = List<Int>()
  for n in @low..@high + 1 {
    if @is_in_step(n) { values.push(n) }
  }

  values
}

// The tightest span that has all of these numbers.
pub fn around(values: [Int]) -> Span? {
  claim (result is none) == values.is_empty()
  claim if result is some(span) {
    every n in values { within(span, n) }
  }

  low = try values.min()
  high = try values.max()
  var step = 0
  for n in values { step = step.gcd(n - low) }

  Span { low, high, step }
}

pub fn Span.plus(self, other: Span) -> Span {
  step = @step.gcd(other.step)
  proof divides_sum(step, @step, @high - @low, other.step, other.high - other.low)
  Span { low: @low + other.low, high: @high + other.high, step }
}

pub fn Span.times(self, factor: Int) -> Span {
  proof divides_scaled(@step, @high - @low, factor)
  if factor >= 0 {
    Span { low: factor * @low, high: factor * @high, step: factor * @step }
  } else {
    Span { low: factor * @high, high: factor * @low, step: -factor * @step }
  }
}

pub proof fn sum_is_within(first: Span, a: Int, second: Span, b: Int) {
  require within(first, a) and within(second, b)
  claim within(first.plus(second), a + b)
}

pub proof fn product_is_within(span: Span, n: Int, factor: Int) {
  require within(span, n)
  claim within(span.times(factor), factor * n)

  divides_sum(span.step, span.step, span.high - span.low, span.step, span.low - n)
  divides_scaled(span.step, n - span.low, factor)
  divides_scaled(span.step, span.high - n, factor)
}
