// Sends the focus, or the window, to an element that another file draws. That element takes its id
// from `id_of`, so a search for a target finds both ends.
import browser
import ./selection

pub type Target =
  | dial(at: Int)
  | note_field
  | number_field
  | hint_button
  | hint_panel
  | next_step
  | next_puzzle

pub fn id_of(target: Target) -> HtmlName {
  match target {
    :dial(at) => "dial-{at}"
    :note_field => "note"
    :number_field => "puzzle-number"
    :hint_button => "hint"
    :hint_panel => "hint-in-view"
    :next_step => "next-step"
    :next_puzzle => "next-puzzle"
  }
}

pub fn move_to(target: Target) { Window.focus(id_of(target)) }

pub fn move_to_selection() { move_to(:dial(selection.at)) }

// Unlike `move_to`, this acts at once, so the button has to be on the page already.
pub fn move_without_scrolling(button: Target) {
  document.element("button#{id_of(button)}").focus(prevent_scroll: true)
}

pub fn scroll_to(target: Target) { Window.scroll_into_view(id_of(target)) }
