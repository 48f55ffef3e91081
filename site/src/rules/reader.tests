// A careful reader of hints, who takes nothing on trust. They have the pipes, the grid and a hint's
// words, and none of the solver's spans or equations.
import ./algebra { Sum, is_sum_of, node_named, read_number, read_sides, read_sum }
import ./plumbing { Node }
import ./samples { hut }

// What a phrase says about a number.
type Fact =
  | one_of(List<Int>)
  | from_to(low: Int, high: Int, step: Int)
  | at_least(Int)
  | at_most(Int)
  | leaves(remainder: Int, divisor: Int)

fn Fact.admits(self, n: Int) -> Bool {
  match self {
    :one_of(numbers) => numbers.has(n)
    :from_to(low, high, step) => low <= n <= high and (n - low) % step == 0
    :at_least(low) => n >= low
    :at_most(high) => n <= high
    :leaves(remainder, divisor) => n.floor_mod(divisor) == remainder
  }
}

// These go past cold and hot, so that a reason which gives no range can't be used as if it did.
fn Fact.examples(self) -> List<Int> { List.filled_by(81, n => n).filter(n => @admits(n)) }

fn read_fact(phrase: Str) -> Fact {
  plain = phrase.replace("°", "")
  match plain.words().list() {
    ["a", "whole", "number"] => :leaves(0, 1)
    ["even"] => :leaves(0, 2)
    ["odd"] => :leaves(1, 2)
    ["a", "multiple", "of", divisor] => :leaves(0, read_number(divisor))
    [more, "more", "than", "a", "multiple", "of", divisor] =>
      :leaves(read_number(more), read_number(divisor))
    ["at", "least", low] => :at_least(read_number(low))
    ["at", "most", high] => :at_most(read_number(high))
    ["from", low, "to", high] => :from_to(read_number(low), read_number(high), 1)
    ["from", low, "to", high, "in", "steps", "of", step] =>
      :from_to(read_number(low), read_number(high), read_number(step))
    [number] => :one_of([read_number(number)])
    else => {
      choices = plain.replace(" or ", ", ").split_text(", ").map(it => Text(it))
      if choices.size < 2 { panic("that says nothing about a number") }
      :one_of(choices.flat_map(it => if it.has(' ') {
        read_fact(it).examples()
      } else {
        [read_number(it)]
      }))
    }
  }
}

// Reads the tag that a hint puts on a dial, such as "25 55", "10–40" or "10 15 … 70".
pub fn read_shorthand(tag: Str) -> List<Int> {
  numbers = tag.replace("–", " ").replace(" …", "").words().list().map(it => read_number(it))
  match numbers {
    [low, high] if tag.contains("–") => Fact.from_to(low, high, 1).examples()
    [low, next, high] if tag.contains("…") => Fact.from_to(low, high, next - low).examples()
    else => numbers
  }
}

// Reads "2×B is at least 80" as what it's about, and what it says.
fn read_clause(clause: Str) -> (Text, Fact) {
  (subject, some(phrase)) = clause.cut_text(" is ") else panic("a clause has no verb")
  (subject, read_fact(phrase))
}

// Splits a sentence into the reasons that it gives, if any, and what it draws from them.
fn read_sentence(sentence: Str) -> (List<(Text, Fact)>, (Text, Fact)) {
  plain = sentence.trim_suffix(".")
    .trim_prefix("We knew that ")
    .replace(" must be ", " is ")
    .replace(" runs cold", " is 10°")
    .replace(" runs hot", " is 70°")
  (reasons, some(upshot)) = plain.cut_text(", so ") else return ([], read_clause(plain))
  var clauses = List<Text>()
  for piece in reasons.split_text(", ") {
    if piece.contains(" is ") {
      clauses.push(piece.trim_prefix("and "))
    } else {
      clauses[clauses.size - 1].add(", {piece}")
    }
  }

  (clauses.map(it => read_clause(it)), read_clause(upshot))
}

// All that one step of a hint says. `junction` is the one whose pipes are lit.
pub data Words { title: Text, junction: Int, working: List<Text>, sentences: List<Text> }

pub type Flaw =
  | false_sum(Text)
  | false_reason(Text)
  | missing_reason(Text)
  | does_not_follow(Text)
  | wrong_title(Text)
  | brings_back(Text)
  | nothing_new(Text)

// `options` has what each node could be, going by the grid and the steps that have been read.
pub type Reader { nodes: List<Node>, pub readonly options: List<List<Int>> }

pub fn Reader.new(nodes: [Node], grid: [Int?]) -> Reader {
  options = List.filled_by(nodes.size, at => match grid[at] {
    some(temperature) => Fact.one_of([temperature]).examples()
    none if nodes[at].feeds.is_empty() => Fact.one_of([10, 70]).examples()
    none => any_temperature()
  })

  Reader { nodes, options }
}

// The reader also knows what they've noted.
pub fn Reader.recall(edit self, at: Int, noted: [Int]) { @options[at].retain(n => noted.has(n)) }

fn any_temperature() -> List<Int> { Fact.from_to(10, 70, 1).examples() }

// Learns what a step concludes, or fails with the first flaw in it.
pub fn Reader.follow(edit self, words: Words) {
  known = @options.map(it => if it.size == 1 { some(it[0]) } else { none })
  for line in words.working {
    if not is_sum_of(line, words.junction, @nodes, known) { fail Flaw.false_sum(line) }
  }

  (left, right) = read_sides(words.working[words.working.size - 1])
  finding: Fact = match words.sentences {
    [argument, _] => @weigh(argument, left, right)
    [_] if right.unknowns().is_empty() => :one_of([right.constant])
    else => fail Flaw.missing_reason(words.sentences.join(" "))
  }

  title = match finding {
    _ if right.unknowns().is_empty() and left.unknowns() == [words.junction] => "Averaging"
    _ if right.unknowns().is_empty() => "Working back"
    :one_of(_) | :leaves(_, _) => "Divisibility"
    else => "Range"
  }

  if words.title != title { fail Flaw.wrong_title(words.title) }
  @conclude(words.sentences[words.sentences.size - 1], left, finding)
}

// What an argument finds about the left side has to hold for all that its reasons let the right
// side be.
fn Reader.weigh(self, argument: Str, left: Sum, right: Sum) -> Fact {
  (reasons, (subject, finding)) = read_sentence(argument)
  if reasons.map(it => node_named(it.0)).sorted() != right.unknowns() {
    fail Flaw.missing_reason(argument)
  }

  var totals = Set.of([right.constant])
  for (letter, fact) in reasons {
    at = node_named(letter)
    if not @options[at].all(n => fact.admits(n)) { fail Flaw.false_reason(argument) }
    totals = Set.of(fact.examples().flat_map(n => totals.map(total => total + right.times[at] * n)))
  }

  if read_sum(subject) != left or not totals.all(total => finding.admits(total)) {
    fail Flaw.does_not_follow(argument)
  }

  finding
}

// A conclusion has to keep just the temperatures that fit the finding and its own reason. All that
// goes without saying is that a temperature is a whole number from 10° to 70°.
fn Reader.conclude(edit self, conclusion: Str, left: Sum, finding: Fact) {
  [at] = left.unknowns() else fail Flaw.does_not_follow(conclusion)
  (reasons, (subject, outcome)) = read_sentence(conclusion)
  var fitting = any_temperature().filter(n => finding.admits(left.constant + left.times[at] * n))
  for (whom, fact) in reasons {
    applies = if whom == "An inlet" { @nodes[at].feeds.is_empty() } else { node_named(whom) == at }
    if not (applies and @options[at].all(n => fact.admits(n))) {
      fail Flaw.false_reason(conclusion)
    }

    fitting.retain(n => fact.admits(n))
  }

  if (subject != "it" and node_named(subject) != at) or outcome.examples() != fitting {
    fail Flaw.does_not_follow(conclusion)
  }

  if not fitting.all(n => @options[at].has(n)) { fail Flaw.brings_back(conclusion) }
  if fitting == @options[at] { fail Flaw.nothing_new(conclusion) }
  @options[at] = fitting
}

// Reads a sound step in the hut, with one piece of it swapped for another.
fn follow_altered(piece: Str, slip: Str) {
  var reader = Reader(hut(), [none, none, none, none, 50, none])
  lines = [
    "Range",
    "50 = (2×B + C) ÷ 3",
    "2×B = 150 − C",
    "C is 10° or 70°, so 2×B is at least 80.",
    "An inlet is 10° or 70°, so B runs hot.",
  ].map(line => line.replace(piece, slip))
  reader.follow(Words { title: lines[0], junction: 4, working: lines[1..3], sentences: lines[3..] })
}

test "the reader accepts a sound step, and finds each kind of flaw" {
  expect follow_altered("at least 80", "from 80 to 140") succeeds
  expect follow_altered("150 − C", "150 + C") fails Flaw.false_sum(_)
  expect follow_altered("C is 10° or 70°", "C is 10°") fails Flaw.false_reason(_)
  expect follow_altered("inlet is 10° or 70°", "inlet is 70°") fails Flaw.false_reason(_)
  expect follow_altered("C is", "A is") fails Flaw.missing_reason(_)
  expect follow_altered("C is 10° or 70°", "C is even") fails Flaw.does_not_follow(_)
  expect follow_altered("at least 80", "at least 81") fails Flaw.does_not_follow(_)
  expect follow_altered("at least 80", "at least 20") fails Flaw.does_not_follow(_)
  expect follow_altered("An inlet is 10° or 70°, so ", "") fails Flaw.does_not_follow(_)
  expect follow_altered("hot", "cold") fails Flaw.does_not_follow(_)
  expect follow_altered("Range", "Divisibility") fails Flaw.wrong_title(_)
}

// Reads a step that's sound in the hut, with this already noted on E.
fn follow_knowing(noted: [Int]) {
  var reader = Reader(hut(), [none, none, none, none, none, 35])
  reader.recall(4, noted)
  reader.follow(Words {
    title: "Range",
    junction: 5,
    working: ["35 = (D + E) ÷ 2", "E = 70 − D"],
    sentences: ["D is from 10° to 70°, so E is at most 60.", "E must be from 10° to 60°."],
  })
}

expect follow_knowing(any_temperature()) succeeds
expect follow_knowing([30, 70]) fails Flaw.brings_back(_)
expect follow_knowing(Fact.from_to(10, 60, 1).examples()) fails Flaw.nothing_new(_)
