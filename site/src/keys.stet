import browser
import widgets/shortcuts { Command }
import ./coach
import ./edits
import ./focus
import ./game
import ./rules/cursor { Direction }
import ./rules/plumbing { cold, hot }
import ./selection
import ./typing

pub type Order = make_cold | make_hot | note | hint | undo | redo

pub const commands: List<Command<Order>> = [
  Command { id: :make_cold, label: "Cold, 10°", keys: "c" },
  Command { id: :make_hot, label: "Hot, 70°", keys: "h" },
  Command { id: :note, label: "Write a note", keys: "n" },
  Command { id: :hint, label: "A hint, or its next step", keys: "?" },
  Command { id: :undo, label: "Undo", keys: "mod+z" },
  Command { id: :redo, label: "Redo", keys: "mod+shift+z" },
]

var listener = shortcuts.Listener()

pub fn press(event: KeyEvent) {
  if @listener.press(event, commands) is some(order) { return obey(order) }
  if event.in_text_field or event.ctrl or event.alt or event.meta { return }

  match event.key {
    "ArrowUp" => move(:up)
    "ArrowDown" => move(:down)
    "ArrowLeft" => move(:left)
    "ArrowRight" => move(:right)
    "Backspace" | "Delete" => typing.erase()
    "Escape" => if typing.tens is none { coach.close() } else { typing.stop() }
    else => {
      typing.type_digit(event.key.to_int() else return)
      follow_typing()
    }
  }

  event.prevent_default()
}

pub fn press_in_note(event: KeyEvent) {
  if event.key is "Enter" | "Escape" {
    event.prevent_default()
    return focus.move_to_selection()
  }

  // A text field keeps its keys from the game, but this one shares the game's Undo and Redo.
  shared = commands.filter(it => it.id is :undo | :redo)
  obey(@listener.press(KeyEvent { ..event, in_text_field: false }, shared) else return)
  if not selection.can_take_note { focus.move_to_selection() }
}

// The browser has an Undo of its own, which edits the field that was last typed in, wherever the
// focus is now. It takes all the notes for one text, so it's only left the number that's being
// typed.
pub fn is_stray_undo(handle: EventHandle) -> Bool {
  event = browser.event_of(handle)?.as<InputEvent>() else return false
  event.input_type is "historyUndo" | "historyRedo"
    and event.target_element?.matches("#{focus.id_of(:number_field)}:focus") != true
}

fn obey(order: Order) {
  match order {
    :make_cold | :make_hot => {
      typing.write(if order == :make_hot { hot } else { cold })
      follow_typing()
    }
    :note => if selection.can_take_note { focus.move_to(:note_field) }
    :hint => coach.ask()
    :undo => edits.undo()
    :redo => edits.redo()
  }
}

// The focus goes to the dial that's typed in, so that an Enter afterward doesn't press some button.
fn follow_typing() {
  if not game.is_finished { focus.move_to_selection() }
}

fn move(direction: Direction) {
  selection.select(cursor.moved(game.puzzle.nodes, selection.at, direction))
  focus.move_to_selection()
}
