// The puzzle that's open, and what the player has done to it.
import router
import widgets/dialog
import ./edits
import ./rules/building { Address, Building, parse_address }
import ./rules/generator { puzzle_at }
import ./rules/hint { Step }
import ./rules/plumbing { Temperature, cold, hot }
import ./rules/sheet { Sheet }
import ./save

pub table Refusal | message: Str {
  metered         | "A thermometer's reading can't be changed."
  lukewarm        | "An inlet is either 10° or 70°."
  out_of_range    | "A temperature is from 10° to 70°."
}

// Why the page didn't open with what the player came for.
pub type Notice = bad_link | damaged_save

live link = router.query("puzzle")
live linked = parse_address(@link?.lower_ascii() else "")

pub var address = @linked else save.last_visit()
pub var notices: List<Notice> = if save.is_damaged() { [:damaged_save] } else { [] }

pub live work = save.sheet_at(@address)
pub live is_untouched = @work == Sheet {}
pub live puzzle = puzzle_at(@address)
pub live grid = @work.grid(@puzzle)
pub live shortlists = @work.shortlists(@grid)
pub live verdicts = List.filled_by(@grid.size, at => sheet.verdict_at(@puzzle.nodes, @grid, at))
pub live is_finished = sheet.is_finished(@puzzle, @grid)

// A puzzle that was already finished when it opened has no history.
pub live has_just_finished = @is_finished and edits.can_undo

// Until the player chooses a node, the first thermometer is selected, since that's where to start.
var chosen: Int? = none
pub live selected = @chosen else @puzzle.thermometers.find_where(it => it is not none) else 0
pub live is_on_inlet = @puzzle.nodes[@selected].is_inlet()
pub live can_write = not @puzzle.has_thermometer(@selected)
pub live can_jot = not @is_on_inlet and @grid[@selected] is none

// Digits go in pairs, so the first waits here for the second, even if it's already refused.
pub var tens: Int? = none
pub var refusal: Refusal? = none

pub fn visit(to: Address) {
  if to == @address { return }
  open(to)
  router.step("?puzzle={to.slug()}")
}

pub fn visit_building(kind: Building) { visit(save.last_visit_to(kind)) }

// The address bar always names the open puzzle, so that it can be shared, and Back and Forward
// work.
task follow_address_bar {
  restart on @link

  if @linked is some(linked) {
    if linked != @address { open(linked) }
  } else if @link is not none {
    @notices.push(:bad_link)
  }

  if @link != @address.slug() { router.replace("?puzzle={@address.slug()}") }
}

task remember_visit {
  restart on @address

  save.record_visit(@address)
}

fn open(to: Address) {
  start_over.stop()  // Its question was about the puzzle that's being left.
  @address = to
  edits.forget_history()
  @chosen = none
  @notices.clear()
  stop_typing()
}

pub fn dismiss(notice: Notice) {
  @notices.retain(it => it != notice)
  focus_dial()
}

pub fn select(at: Int) {
  @chosen = at
  stop_typing()
}

// Staying on a dial isn't moving on, so a refused number's reason outlasts an Enter after it.
pub fn pick(at: Int) {
  if at != @selected or @tens is not none { select(at) }
}

pub fn focus_dial() { Window.focus("dial-{@selected}") }

// The player has moved on from the number or the note that they were typing.
pub fn stop_typing() {
  drop_number()
  edits.end_run()
}

pub fn drop_number() {
  @tens = none
  @refusal = none
}

pub fn type_digit(digit: Int) {
  if @is_finished { return }
  if @tens is some(tens) { return write(10 * tens + digit) }

  @refusal = refusal_of(10 * digit)
  @tens = digit
}

pub fn write(number: Int) {
  @tens = none
  @refusal = refusal_of(number)
  if @refusal is none { edits.change(it => it.marks[@selected] = number) }
}

fn refusal_of(number: Int) -> Refusal? {
  if @puzzle.has_thermometer(@selected) { return :metered }
  if @is_on_inlet and number != cold and number != hot { return :lukewarm }
  if Temperature.of(number) is none { return :out_of_range }

  none
}

// Takes back whatever the dial is showing: half a number, or else its mark, or else its note.
pub fn erase() {
  if @tens is not none { return stop_typing() }

  if @work.marks.has(@selected) {
    edits.change(it => _ = it.marks.swap_remove(@selected))
  } else {
    erase_note()
  }

  stop_typing()
}

pub fn erase_note() { edits.change(it => _ = it.notes.swap_remove(@selected)) }

// A press on an inlet that's already selected turns it from empty to cold, to hot and back.
pub fn press(at: Int) {
  if at != @selected or not @is_on_inlet { return pick(at) }

  stop_typing()
  match @grid[at] {
    none => write(cold)
    some(temperature) if temperature == cold => write(hot)
    some(_) => erase()
  }
}

pub fn jot(note: Str) {
  edits.change(kind: :typing_a_note, it => {
    if note.is_empty() { _ = it.notes.swap_remove(@selected) } else { it.notes[@selected] = note }
  })
}

pub fn note_down(steps: [Step]) { edits.change(it => it.note_down(@puzzle.nodes, steps)) }

pub action start_over() {
  skip if running

  question = "Rub out all your marks and notes in {@address.title()}?"
  if await dialog.confirm(
    question,
    accept: "Rub them out",
    decline: "Keep them",
    is_destructive: true,
  ) {
    rub_out()
  }
}

fn rub_out() {
  edits.change(it => it = Sheet {}, kind: :clearing)
  focus_dial()
}

// This doesn't ask, since the puzzle stays counted as solved.
pub fn play_again() { edits.change(it => it = Sheet {}, kind: :clearing) }
