// The puzzle that's open, and how its grid stands. All of this is worked out from the address and
// the save, and edits.stet makes the changes.
import ./edits
import ./navigation
import ./rules/generator { puzzle_at }
import ./rules/sheet { Sheet }
import ./save

pub live puzzle = puzzle_at(navigation.address)
pub live work = save.sheet_at(navigation.address)
pub live is_untouched = @work == Sheet {}
pub live grid = @work.grid(@puzzle)
pub live shortlists = @work.shortlists(@grid)
pub live verdicts = List.filled_by(@grid.size, at => sheet.verdict_at(@puzzle.nodes, @grid, at))
pub live is_finished = sheet.is_finished(@puzzle, @grid)

// A puzzle that was already finished when it opened has no history.
pub live has_just_finished = @is_finished and edits.can_undo
