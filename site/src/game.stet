// The puzzle that's open, and what the player has done to it.
import ./rules/building { Address }
import ./rules/generator { puzzle_at }
import ./rules/sheet { Sheet }

pub var address = Address {}
pub var work = Sheet {}

pub live puzzle = puzzle_at(@address)
pub live grid = @work.grid(@puzzle)
