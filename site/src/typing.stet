// Writes on the selected dial: its number, a digit at a time or whole, and its note.
import ./edits
import ./game
import ./rules/plumbing { Temperature, cold, hot }
import ./selection

pub table Refusal | message: Str {
  metered         | "A thermometer's reading can't be changed."
  lukewarm        | "An inlet is either 10° or 70°."
  out_of_range    | "A temperature is from 10° to 70°."
}

// Digits go in pairs, so the first waits here for the second, even if it's already refused.
pub var tens: Int? = none
pub var refusal: Refusal? = none

pub fn type_digit(digit: Int) {
  if game.is_finished { return }
  if @tens is some(tens) { return write(10 * tens + digit) }

  @refusal = refusal_of(10 * digit)
  @tens = digit
}

pub fn write(number: Int) {
  @tens = none
  @refusal = refusal_of(number)
  if @refusal is none { edits.change(it => it.marks[selection.at] = number) }
}

fn refusal_of(number: Int) -> Refusal? {
  if not selection.can_take_mark { return :metered }
  if selection.is_on_inlet and number != cold and number != hot { return :lukewarm }
  if Temperature.of(number) is none { return :out_of_range }

  none
}

// Takes the selected inlet from empty to cold, to hot and back.
pub fn cycle_inlet() {
  stop()
  match game.grid[selection.at] {
    none => write(cold)
    some(temperature) if temperature == cold => write(hot)
    some(_) => erase()
  }
}

pub fn type_note(note: Str) {
  at = selection.at
  edits.change(
    it => if note.is_empty() { _ = it.notes.swap_remove(at) } else { it.notes[at] = note },
    kind: :typing_a_note,
  )
}

// Takes back whatever the dial is showing: half a number, or else its mark, or else its note.
pub fn erase() {
  if @tens is not none { return stop() }

  if game.work.marks.has(selection.at) {
    edits.change(it => _ = it.marks.swap_remove(selection.at))
  } else {
    erase_note()
  }

  stop()
}

pub fn erase_note() { edits.change(it => _ = it.notes.swap_remove(selection.at)) }

// The player has moved on from the number or the note that they were typing.
pub fn stop() {
  drop_number()
  edits.end_run()
}

// Forgets half a number, and the reason that one was refused.
pub fn drop_number() {
  @tens = none
  @refusal = none
}
