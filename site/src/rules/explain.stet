// Puts a step of a hint into words, and any shortlist too, whether it's a hint's or the player's.
import ./equation { Term }
import ./hint { Step }
import ./plumbing { Node, cold, hot, name_of }
import ./shortlist { Shortlist }
import ./span { Span }
import ./sums

pub table Method | title: Str {
  averaging      | "Averaging"
  working_back   | "Working back"
  range          | "Range"
  divisibility   | "Divisibility"
}

pub fn method_of(step: Step) -> Method {
  if unknown_terms(step).is_empty() {
    return if step.target() == step.equation.junction { :averaging } else { :working_back }
  }

  if step.reason == :range { :range } else { :divisibility }
}

// The junction's average, and then the same sum with the target on its own.
pub fn working(step: Step, nodes: [Node]) -> List<Text> {
  average = sums.average_text(nodes, known(step), step.equation.junction)
  if method_of(step) == :averaging {
    [average]
  } else {
    [average, "{left_side(step)} = {right_side(step)}"]
  }
}

pub fn argument(step: Step) -> Text? {
  (total, before) = (step.total(), step.before[step.target()].span)
  times = step.equation.target.times
  finding = match method_of(step) {
    :averaging | :working_back => return none
    :divisibility if is_worth_listing(step, total) =>
      listed(total.values().map(it => "{it}"), " or ")
    :divisibility => remainder_text(total)
    :range if total.low <= times * before.low => "at most {total.high}"
    :range if total.high >= times * before.high => "at least {total.low}"
    :range => "from {total.low} to {total.high}"
  }

  premises = unknown_terms(step).map(term => premise(step, term.at))
  "{listed(premises, ", and ")}, so {left_side(step)} is {finding}."
}

// A short list is plainer than a remainder. But a list also gives a range, so it's only used if
// each premise gives one too, and if that wouldn't rule out more than the step does. It would fill
// in a premise's gaps as well.
fn is_worth_listing(step: Step, total: Span) -> Bool {
  for term in unknown_terms(step) {
    if is_just_whole(step, term.at) or step.before[term.at].has_gaps() { return false }
  }

  kept = step.after.span.times(step.equation.target.times)
  total.values().size <= 4 and 0 < total.low <= kept.low and kept.high <= total.high
}

fn premise(step: Step, at: Int) -> Text {
  fact = if is_just_whole(step, at) { "a whole number" } else { describe(step.before[at]) }
  "{name_of(at)} is {fact}"
}

// Whether all that a step needs of a node is that it's a whole number.
fn is_just_whole(step: Step, at: Int) -> Bool {
  step.reason == :divisibility and step.before[at].span.step == 1
}

pub fn conclusion(step: Step, nodes: [Node]) -> Text {
  (name, before) = (name_of(step.target()), step.before[step.target()])
  is_inlet = nodes[step.target()].is_inlet()
  outcome = if is_inlet {
    "runs {if step.after.has(hot) { "hot" } else { "cold" }}"
  } else {
    "must be {describe(step.after)}"
  }

  if unknown_terms(step).is_empty() or before.size() == hot - cold + 1 {
    return "{name} {outcome}."
  }

  if is_inlet {
    return "An inlet is {describe(before)}, so {name} {outcome}."
  }

  "We knew that {name} is {describe(before)}, so it {outcome}."
}

fn known(step: Step) -> List<Int?> { step.before.map(it => it.value()) }

fn unknown_terms(step: Step) -> List<Term> {
  step.equation.rest.filter(term => not step.before[term.at].is_exact())
}

fn left_side(step: Step) -> Text { sums.sum_text([step.equation.target], known(step)) }

// The numbers that are known are added up into one, which goes wherever it needs no minus in front.
fn right_side(step: Step) -> Text {
  constant = step.equation.rest.sum(term => term.times * (step.before[term.at].value() else 0))
  unknowns = unknown_terms(step)
  first = unknowns.first() else return "{constant}"
  letters = sums.sum_text(unknowns, known(step))
  if first.times < 0 { return "{constant} − {letters}" }
  if constant == 0 { return letters }

  "{letters} {if constant < 0 { "−" } else { "+" }} {constant.abs()}"
}

// More than five in even steps are given as a range, unless they're part of a short list with gaps.
pub fn describe(options: Shortlist) -> Text {
  is_spelled_out = options.size() <= 12 and options.has_gaps()
  var phrases = List<Text>(), rest: [Int] = options.temperatures
  while not rest.is_empty() {
    run = even_run(rest)
    if is_spelled_out or run.size <= 5 {
      phrases.push("{rest[0]}°")
      rest = rest[1..]
    } else {
      (range, step) = ("from {run[0]}° to {run[run.size - 1]}°", run[1] - run[0])
      phrases.push(if step == 1 { range } else { "{range} in steps of {step}" })
      rest = rest[run.size..]
    }
  }

  listed(phrases, " or ")
}

// The first of some numbers, for as long as they keep the same step.
fn even_run(numbers: [Int]) -> [Int] {
  for at in 2..numbers.size {
    if numbers[at] - numbers[at - 1] != numbers[1] - numbers[0] { return numbers[..at] }
  }

  numbers
}

// A few characters, to fit beside a dial.
pub fn shorthand(options: Shortlist) -> Text {
  if options.size() <= 4 { return options.temperatures.map(it => "{it}").join(" ") }
  if options.has_gaps() { return "{options.size()} left" }

  Span { low, high, step } = options.span
  if step == 1 { "{low}–{high}" } else { "{low} {low + step} … {high}" }
}

fn remainder_text(total: Span) -> Text {
  match (total.step, total.low.floor_mod(total.step)) {
    (2, 0) => "even"
    (2, _) => "odd"
    (divisor, 0) => "a multiple of {divisor}"
    (divisor, remainder) => "{remainder} more than a multiple of {divisor}"
  }
}

fn listed(items: [Text], before_last: Str) -> Text {
  last = items.size - 1
  if last == 0 { items[0] } else { "{items[..last].join(", ")}{before_last}{items[last]}" }
}
