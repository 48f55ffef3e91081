// The puzzle that's open, and what the player has done to it.
import router
import widgets/dialog
import ./edits
import ./focus
import ./rules/building { Address, Building, parse_address }
import ./rules/generator { puzzle_at }
import ./rules/sheet { Sheet }
import ./save
import ./selection

// Why the page didn't open with what the player came for.
pub type Notice = bad_link | damaged_save

live link = router.query("puzzle")
live linked = parse_address(@link?.lower_ascii() else "")

pub var address = @linked else save.last_visit()
pub var notices: List<Notice> = if save.is_damaged() { [:damaged_save] } else { [] }

pub live work = save.sheet_at(@address)
pub live is_untouched = @work == Sheet {}
pub live puzzle = puzzle_at(@address)
pub live grid = @work.grid(@puzzle)
pub live shortlists = @work.shortlists(@grid)
pub live verdicts = List.filled_by(@grid.size, at => sheet.verdict_at(@puzzle.nodes, @grid, at))
pub live is_finished = sheet.is_finished(@puzzle, @grid)

// A puzzle that was already finished when it opened has no history.
pub live has_just_finished = @is_finished and edits.can_undo

pub fn visit(to: Address) {
  if to == @address { return }
  open(to)
  router.step("?puzzle={to.slug()}")
}

pub fn visit_building(kind: Building) { visit(save.last_visit_to(kind)) }

// The address bar always names the open puzzle, so that it can be shared, and Back and Forward
// work.
task follow_address_bar {
  restart on @link

  if @linked is some(linked) {
    if linked != @address { open(linked) }
  } else if @link is not none {
    @notices.push(:bad_link)
  }

  if @link != @address.slug() { router.replace("?puzzle={@address.slug()}") }
}

task remember_visit {
  restart on @address

  save.record_visit(@address)
}

fn open(to: Address) {
  start_over.stop()  // Its question was about the puzzle that's being left.
  @address = to
  edits.forget_history()
  selection.reset()
  @notices.clear()
}

pub fn dismiss(notice: Notice) {
  @notices.retain(it => it != notice)
  focus.move_to_selection()
}

pub action start_over() {
  skip if running

  question = "Rub out all your marks and notes in {@address.title()}?"
  if await dialog.confirm(
    question,
    accept: "Rub them out",
    decline: "Keep them",
    is_destructive: true,
  ) {
    rub_out()
  }
}

fn rub_out() {
  edits.change(it => it = Sheet {}, kind: :clearing)
  focus.move_to_selection()
}

// This doesn't ask, since the puzzle stays counted as solved.
pub fn play_again() {
  edits.change(it => it = Sheet {}, kind: :clearing)
  focus.move_to_selection()
}
