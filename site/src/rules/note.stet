// Reads a player's note as a shortlist, and writes a shortlist as a note.
import ./plumbing { Temperature, cold, hot }
import ./shortlist { Shortlist, is_same }
import ./span { Span, within }

part proofs/note

type Stride = Int where it > 0

// A single temperature is a range that ends where it starts.
type Part = range(low: Temperature, high: Temperature, step: Stride) | parity(remainder: Int)

// It's none if the note is a jotting.
pub fn read_note(note: Str) -> Shortlist? {
  parts = try read_parts(words_among(note.split(' ').list()))
  if parts.is_empty() { none } else { shortlist_from(parts) }
}

fn words_among(pieces: [Str]) -> List<Str> {
  pieces.flat_map(piece => piece.split(',').list()).filter(word => not word.is_empty())
}

// It's none if any word can't be read.
fn read_parts(words: [Str]) -> List<Part>? {
  claim (result is none) == any word in words { read_part(word) is none }
  claim if result is some(parts) {
    parts.size == words.size and every at, word in words { read_part(word) == parts[at] }
  }

  var parts = List<Part>()
  for word in words { parts.push(try read_part(word)) }

  parts
}

fn shortlist_from(parts: [Part]) -> Shortlist? {
  claim every n: Int {
    (result is some(listed) and listed.has(n)) == (cold <= n <= hot and is_listed(parts, n))
  }

  shortlist.of(n => is_listed(parts, n))
}

fn is_listed(parts: [Part], n: Int) -> Bool {
  is_added = parts.any(part => part.adds(n)) or parts.all(part => part is :parity(_))
  is_added and parts.all(part => part.lets_by(n))
}

fn Part.adds(self, n: Int) -> Bool {
  self is :range(low, high, step) and low <= n <= high and (n - low) % step == 0
}

fn Part.lets_by(self, n: Int) -> Bool {
  if self is :parity(remainder) { n % 2 == remainder } else { true }
}

fn read_part(word: Str) -> Part? {
  if word.equals_no_case_ascii("even") { return :parity(0) }
  if word.equals_no_case_ascii("odd") { return :parity(1) }
  if read_temperature(word) is some(only) { return :range(only, only, 1) }

  (ends, stride) = word.cut('/')
  (from, some(to)) = ends.cut_text(if ends.has('-') { "-" } else { "–" }) else return none
  (low, high) = (try read_temperature(from), try read_temperature(to))

  // Any step that's longer than its range leaves just the low end, however many digits it has.
  step = if stride is some(digits) { try digits.bytes.parse_size_clamped() } else { 1 }
  if low <= high and step > 0 { :range(low, high, step) } else { none }
}

fn read_temperature(text: Str) -> Temperature? {
  Temperature.of(try text.trim_suffix("°").parse_digits(10))
}

// A proof can't rule out that reading runs out of memory, so this is about the calls that return.
pub spec fn reads_as(note: Str, listed: Shortlist) -> Bool {
  if read_note(note) returns reading { reading is some(back) and is_same(back, listed) }
}

// Even all 61 temperatures, one by one, would fit in the 200 characters of a note.
pub fn note_for(listed: Shortlist) -> Text {
  claim reads_as(result, listed)

  if listed.size() <= 4 or listed.has_gaps() {
    proof list_reads_back(listed.temperatures)
    return one_by_one(listed.temperatures)
  }

  Span { low, high, step } = listed.span
  prove within(listed.span, low) and within(listed.span, high)
  prove listed.temperatures[0] < listed.temperatures[1]
  prove 10 <= low < high <= 70 and 0 < step <= 60
  proof range_is_read(low, high, step)
  range = if step == 1 { "{low}-{high}" } else { "{low}-{high}/{step}" }
  proof word_reads_back(range, low, high, step)
  range
}

fn one_by_one(temperatures: [Int]) -> Text { temperatures.map(n => "{n}").join(" ") }
