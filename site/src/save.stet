// What the browser keeps for the player, and what's done when that's damaged.
import json
import storage
import ./rules/building { Address, Building }
import ./rules/progress { Progress }
import ./rules/sheet { Sheet }

const key = "shower-pipes"

live slot = storage.slot(key, Progress {})
pub live solved_count = @slot.value.solved.size

pub fn sheet_at(address: Address) -> Sheet { @slot.value.sheet_at(address) }

pub fn last_visit_to(kind: Building) -> Address { @slot.value.last_visit_to(kind) }

// This is for edits.stet alone, since it goes round Undo. Anything else calls `edits.change`.
pub fn keep_sheet(address: Address, work: Sheet) { @slot.change(it => it.keep(address, work)) }

pub fn count_as_solved(address: Address) { @slot.change(it => _ = it.solved.add(address.slug())) }

pub fn record_visit(address: Address) {
  catch_up()
  @slot.change(it => it.record_visit(address))
}

// A save can be damaged in two degrees. If it's unreadable, the slot takes none of it, and we
// salvage what we can. If it only has a field that the slot doesn't know, the slot skips that field
// and takes the rest. This finds either, but it decodes the whole save again, so it's only asked as
// the page opens.
pub fn is_damaged() -> Bool {
  text = Storage.get(:local, key) else return false
  _ = json.decode_saved<Progress>(text) catch _ { return true }
  false
}

// The page asks this as it opens, before an unreadable save has been replaced.
pub fn last_visit() -> Address {
  if @slot.is_unreadable { salvaged().last_visit() } else { @slot.value.last_visit() }
}

// A tab that was frozen hasn't heard what other tabs saved, so each change starts by catching up.
pub fn catch_up() {
  @slot.read_again()

  // The slot sets an unreadable save aside when it's replaced. After a failed save the unreadable
  // one is still there, but is older than this tab's marks.
  if @slot.is_unreadable and not @slot.has_failed { @slot.set(salvaged()) }
}

fn salvaged() -> Progress {
  var known = @slot.value
  if Storage.get(:local, key) is some(text) { known.salvage(text) }
  known
}
