// Why the page didn't open with what the player came for.
import ./focus
import ./save

pub type Notice = bad_link | damaged_save

pub var showing: List<Notice> = if save.is_damaged() { [:damaged_save] } else { [] }

pub fn show(notice: Notice) { @showing.push(notice) }

pub fn dismiss(notice: Notice) {
  @showing.retain(it => it != notice)
  focus.move_to_selection()
}

pub fn clear() { @showing.clear() }
