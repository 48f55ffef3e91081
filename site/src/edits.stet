// Every change to the open puzzle's sheet, and Undo and Redo. A feature that writes a mark or a
// note calls `change`, and nothing else.
import extra/undo as steps
import ./game
import ./navigation
import ./rules/sheet { Sheet }
import ./save
import ./typing

// A finished grid is locked, so that a stray key can't turn the water off. A note can't turn it
// off, and a player who clears the sheet means to. A run of typing in one note is one step of Undo.
pub table Kind  | heeds_lock: Bool | joins_run: Bool {
  ordinary      | true             | false
  typing_a_note | false            | true
  clearing      | false            | false
}

var history = steps.History<Sheet>.new()
var last_kept = Sheet {}
var is_in_run = false

pub live can_undo = @history.can_undo()
pub live can_redo = @history.can_redo()

// Changes the newest sheet and saves it, as one step of Undo. If nothing differs, there's no step.
pub fn change(make_change: fn(edit Sheet), kind: Kind = :ordinary) {
  var next = newest_work()
  if game.is_finished and kind.heeds_lock { return }
  make_change(edit next)
  if next == game.work { return }

  if not (kind.joins_run and @is_in_run) { @history.record(game.work) }
  keep(next, is_in_run: kind.joins_run)
}

pub fn undo() {
  var next = newest_work()
  if @history.undo(edit next) { keep(next) }
}

pub fn redo() {
  var next = newest_work()
  if @history.redo(edit next) { keep(next) }
}

// Whatever is typed in a note after this is a new step of Undo.
pub fn end_run() { @is_in_run = false }

pub fn forget_history() {
  @history.clear()
  end_run()
}

fn newest_work() -> Sheet {
  save.catch_up()
  forget_stale_history()
  game.work
}

fn keep(next: Sheet, is_in_run: Bool = false) {
  @last_kept = next
  @is_in_run = is_in_run
  save.keep_sheet(navigation.address, next)
  typing.drop_number()
  if game.is_finished { save.count_as_solved(navigation.address) }
}

// Once another tab has changed this sheet, Undo could erase that tab's work.
fn forget_stale_history() {
  if game.work != @last_kept { forget_history() }
}

task follow_other_tabs {
  restart on game.work

  forget_stale_history()
}
