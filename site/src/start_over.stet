// The two ways to clear the open puzzle's sheet.
import widgets/dialog
import ./edits
import ./focus
import ./navigation
import ./rules/sheet { Sheet }

pub action ask() {
  skip if running

  question = "Rub out all your marks and notes in {navigation.address.title()}?"
  if await dialog.confirm(
    question,
    accept: "Rub them out",
    decline: "Keep them",
    is_destructive: true,
  ) {
    rub_out()
  }
}

// app.stet claims that this only follows a yes.
fn rub_out() { clear_sheet() }

// This doesn't ask, since the puzzle stays counted as solved.
pub fn play_again() { clear_sheet() }

fn clear_sheet() {
  edits.change(it => it = Sheet {}, kind: :clearing)
  focus.move_to_selection()
}
