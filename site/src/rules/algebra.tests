// Reads a written sum back, as a player would. It shares no code with what wrote the sum.
import ./plumbing { Node }
import ./samples

const alphabet = "ABCDEFGHJKLMNPQRSTUVWXYZ"

pub fn node_named(letter: Str) -> Int {
  if letter.size != 1 { panic("a node's name is one letter") }
  alphabet.find_bytes(letter) else panic("no node has that letter")
}

// A number, plus so many times each node.
pub data Sum { constant: Int = 0, times: List<Int> = List.filled(alphabet.size, 0) }

fn Sum.plus(self, factor: Int, other: Sum) -> Sum {
  Sum {
    constant: @constant + factor * other.constant,
    times: List.filled_by(@times.size, at => @times[at] + factor * other.times[at]),
  }
}

pub fn Sum.unknowns(self) -> List<Int> {
  List.filled_by(@times.size, at => at).filter(at => @times[at] != 0)
}

fn unknown(at: Int) -> Sum {
  var sum = Sum {}
  sum.times[at] = 1
  sum
}

pub fn read_number(text: Str) -> Int { text.to_int() else panic("that isn't a number") }

// Reads text such as "5×Q − F + 2×10".
pub fn read_sum(text: Str) -> Sum {
  if text.cut_last_text(" + ") is (left, some(right)) {
    return read_sum(left).plus(1, read_sum(right))
  }

  if text.cut_last_text(" − ") is (left, some(right)) {
    return read_sum(left).plus(-1, read_sum(right))
  }

  if text.cut_text("×") is (factor, some(rest)) {
    return Sum {}.plus(read_number(factor), read_sum(rest))
  }

  if text.to_int() is some(constant) { Sum { constant } } else { unknown(node_named(text)) }
}

// Reads "2×B = 150 − C" or "50 = (2×B + C) ÷ 3" as two sides, with any divisor multiplied out.
pub fn read_sides(line: Str) -> (Sum, Sum) {
  (left, some(right)) = line.cut_text(" = ") else panic("a line of working has two sides")
  (shared, some(divisor)) = right.cut_text(") ÷ ") else return (read_sum(left), read_sum(right))
  inside = shared.strip_prefix("(") else panic("a bracket is never opened")
  (Sum {}.plus(read_number(divisor), read_sum(left)), read_sum(inside))
}

// Whether a line says just what a junction's pipes do, once the known numbers are put in. Its terms
// may have changed sides.
pub fn is_sum_of(line: Str, junction: Int, nodes: [Node], known: [Int?]) -> Bool {
  var excess = Sum {}
  for pipe in nodes[junction].feeds {
    count = if pipe.width == :wide { 2 } else { 1 }
    excess = excess.plus(count, put_in(known, pipe.from)).plus(-count, put_in(known, junction))
  }

  (left, right) = read_sides(line)
  excess == left.plus(-1, right) or excess == right.plus(-1, left)
}

fn put_in(known: [Int?], at: Int) -> Sum {
  if known[at] is some(constant) { Sum { constant } } else { unknown(at) }
}

fn fits_hut(line: Str) -> Bool {
  is_sum_of(line, 4, samples.hut(), [none, none, none, none, 50, none])
}

test fits_hut {
  "50 = (2×B + C) ÷ 3" => true
  "2×B = 150 − C"      => true
  "0 = 150 − C − 2×B"  => true
  "50 = (2×B + C) ÷ 2" => false
  "50 = (B + 2×C) ÷ 3" => false
  "2×B = 150 + C"      => false
  "2×B = C − 150"      => false
}
