// Reads a player's note as a shortlist, and writes a shortlist as a note.
import ./plumbing { Temperature }
import ./shortlist { Shortlist }
import ./span { Span }

// A single temperature is a range that ends where it starts.
type Part = range(low: Int, high: Int, step: Int) | parity(remainder: Int)

// It's none if the note is a jotting.
pub fn read_note(note: Str) -> Shortlist? {
  var parts = List<Part>()
  for word in note.replace(",", " ").split(' ') {
    if not word.is_empty() { parts.push(try read_part(word)) }
  }

  if parts.is_empty() { return none }
  only_filters = parts.all(part => part is :parity(_))
  shortlist.of(
    n => (only_filters or parts.any(part => part.adds(n))) and parts.all(part => part.lets_by(n))
  )
}

fn Part.adds(self, n: Int) -> Bool {
  self is :range(low, high, step) and low <= n <= high and (n - low) % step == 0
}

fn Part.lets_by(self, n: Int) -> Bool {
  if self is :parity(remainder) { n % 2 == remainder } else { true }
}

fn read_part(word: Str) -> Part? {
  if word.equals_no_case_ascii("even") { return :parity(0) }
  if word.equals_no_case_ascii("odd") { return :parity(1) }
  if read_temperature(word) is some(only) { return :range(only, only, 1) }

  (ends, stride) = word.cut('/')
  (from, some(to)) = ends.cut_text(if ends.has('-') { "-" } else { "–" }) else return none
  (low, high) = (try read_temperature(from), try read_temperature(to))

  // Any step that's longer than its range leaves just the low end, however many digits it has.
  step = if stride is some(digits) { try digits.bytes.parse_size_clamped() } else { 1 }
  if low <= high and step > 0 { :range(low, high, step) } else { none }
}

fn read_temperature(text: Str) -> Temperature? {
  Temperature.of(try text.trim_suffix("°").parse_digits(10))
}

// Even all 61 temperatures, one by one, would fit in the 200 characters of a note.
pub fn note_for(listed: Shortlist) -> Text {
  if listed.size() <= 4 or listed.has_gaps() {
    return listed.temperatures.map(n => "{n}").join(" ")
  }

  Span { low, high, step } = listed.span
  if step == 1 { "{low}-{high}" } else { "{low}-{high}/{step}" }
}
