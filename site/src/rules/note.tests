fn read(note: Str) -> List<Int>? { read_note(note)?.temperatures }

test read {
  "70, 10 40° 10"              => [10, 40, 70]
  "ODD 25-40"                  => [25, 27, 29, 31, 33, 35, 37, 39]
  "10-45/20"                   => [10, 30]
  "30–33 25-31"                => [25, 26, 27, 28, 29, 30, 31, 32, 33]
  "10-12 50 69-70"             => [10, 11, 12, 50, 69, 70]
  " ,25°–27°,,Odd "            => [25, 27]
  "25-25"                      => [25]
  "11-20/3 even"               => [14, 20]
  "10-70/99999999999999999999" => [10]
}

expect read("even") == List.filled_by(31, n => 10 + 2 * n)
expect read("odd odd") == List.filled_by(30, n => 11 + 2 * n)

// Jottings that come close to being shortlists.
expect read(each("40-25", "30 80", "25 even", "10-70/0", "25 - 40", "30?")) is none
expect read(each("", " ", ",", "even odd", "9", "71", "9-20", "60-71", "30 40-25", "evens")) is none
expect read(each("+30", "-30", "30-", "30°°", "°", "30.0", "30/2", "10-70/", "10-70/-3")) is none
expect read(each("10-20-30", "10-20–30", "10-70/2/2", "10-70/3°", "10 13 … 70", "6 left")) is none

// What a player might mean by one part of a note. Some of its numbers are out of range.
type Number = Int where 8 <= it <= 72
type AnyStride = Int where 0 <= it <= 64

type Meaning =
  | single(Number, has_degree: Bool)
  | between(Number, Number, has_long_dash: Bool)
  | stepping(Number, Number, AnyStride)
  | even
  | odd

fn spelled(meaning: Meaning) -> Text {
  match meaning {
    :single(n, has_degree) => if has_degree { "{n}°" } else { "{n}" }
    :between(low, high, has_long_dash) => "{low}{if has_long_dash { "–" } else { "-" }}{high}"
    :stepping(low, high, stride) => "{low}-{high}/{stride}"
    :even => "Even"
    :odd => "odd"
  }
}

// README.md's rule for a shortlist, worked out from the meanings and not from any text.
fn meant(meanings: [Meaning]) -> List<Int>? {
  var listed = Set<Int>()
  for meaning in meanings {
    (low, high, stride): (Int, Int, Int) = match meaning {
      :single(n, _) => (n, n, 1)
      :between(from, to, _) => (from, to, 1)
      :stepping(from, to, apart) => (from, to, apart)
      :even | :odd => continue
    }

    if not 10 <= low <= high <= 70 or stride == 0 { return none }
    var n = low
    while n <= high {
      listed.add(n)
      n += stride
    }
  }

  var left = List.filled_by(61, n => 10 + n)
  if listed.size > 0 { left.retain(n => listed.has(n)) }
  if meanings.has(:even) { left.retain(n => n % 2 == 0) }
  if meanings.has(:odd) { left.retain(n => n % 2 == 1) }
  if meanings.is_empty() or left.is_empty() { none } else { left }
}

test "a note is read as it was meant" (meanings: List<Meaning>) {
  // A long note is nearly always a jotting, so its beginnings are tried too.
  for size in 0..=meanings.size {
    for gap in [" ", ",", ",  "] {
      expect read(meanings[..size].map(spelled).join(gap)) == meant(meanings[..size])
    }
  }
}

test "any text can be read" (note: Text) {
  if read(note) is some(listed) {
    expect listed.all(n => 10 <= n <= 70) and not listed.is_empty()
  }
}

fn rewritten(note: Str) -> Text { note_for(read_note(note) else panic("that's a jotting")) }

test rewritten {
  "55, 25°"        => "25 55"
  "10-70/20"       => "10 30 50 70"
  "10–30 20-40"    => "10-40"
  "10-70/3"        => "10-70/3"
  "odd"            => "11-69/2"
  "10-12 50 69-70" => "10 11 12 50 69 70"
}

test "what's written reads back, and fits in a note" (left_out: List<Temperature>) {
  for is_sparse in [false, true] {
    listed = shortlist.of(n => left_out.has(n) == is_sparse) else continue
    expect read_note(note_for(listed)) == listed and note_for(listed).size <= 200
  }
}

test "every run of even steps reads back" {
  for low in 10..=70 {
    for step in 1..=60 {
      for high in low..=70 by step {
        listed =
          shortlist.of(n => low <= n <= high and (n - low) % step == 0) else panic("it has one")
        expect read_note(note_for(listed)) == listed
      }
    }
  }
}
