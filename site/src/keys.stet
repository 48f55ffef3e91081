// All that the keyboard does. A dial or the Note field hears a key first, and then the page does.
import browser
import widgets/shortcuts { Command }
import ./coach
import ./edits
import ./focus
import ./game
import ./rules/cursor { Direction }
import ./rules/plumbing { cold, hot }
import ./selection
import ./typing

pub type CommandId = make_cold | make_hot | note | hint | undo | redo

pub const commands: List<Command<CommandId>> = [
  Command { id: :make_cold, label: "Cold, 10°", keys: "c" },
  Command { id: :make_hot, label: "Hot, 70°", keys: "h" },
  Command { id: :note, label: "Write a note", keys: "n" },
  Command { id: :hint, label: "A hint, or its next step", keys: "?" },
  Command { id: :undo, label: "Undo", keys: "mod+z" },
  Command { id: :redo, label: "Redo", keys: "mod+shift+z" },
]

var listener = shortcuts.Listener()

pub fn press_on_page(event: KeyEvent) {
  if @listener.press(event, commands) is some(command) { return run(command) }
  if event.in_text_field or event.ctrl or event.alt or event.meta { return }

  match event.key {
    "ArrowUp" => move(:up)
    "ArrowDown" => move(:down)
    "ArrowLeft" => move(:left)
    "ArrowRight" => move(:right)
    "Backspace" | "Delete" => typing.erase()
    "Escape" => if typing.tens is none { coach.close() } else { typing.stop() }
    else => {
      typing.type_digit(event.key.to_int() else return)
      follow_typing()
    }
  }

  event.prevent_default()
}

// People end a number with Enter, so that mustn't turn an inlet as a click does.
pub fn press_on_dial(event: KeyEvent, at: Int) {
  if takes(event, "Enter") { selection.select_or_stay(at) }
}

pub fn press_in_note(event: KeyEvent) {
  if takes(event, "Enter") or takes(event, "Escape") { return focus.move_to_selection() }

  // A text field keeps its keys from the game, but this one shares the game's Undo and Redo.
  shared = commands.filter(it => it.id is :undo | :redo)
  run(@listener.press(KeyEvent { ..event, in_text_field: false }, shared) else return)
  if not selection.can_take_note { focus.move_to_selection() }
}

// Keeps a key from the browser, whatever is held with it. Shift may still be down from a French
// keyboard's digits, and on.keydown.enter wouldn't hear that.
fn takes(event: KeyEvent, key: Str) -> Bool {
  if event.key == key { event.prevent_default() }
  event.key == key
}

fn run(command: CommandId) {
  match command {
    :make_cold | :make_hot => {
      typing.write(if command == :make_hot { hot } else { cold })
      follow_typing()
    }
    :note => if selection.can_take_note { focus.move_to(:note_field) }
    :hint => coach.ask()
    :undo => edits.undo()
    :redo => edits.redo()
  }
}

// The focus goes to the dial that's typed in, so that an Enter afterward doesn't press some button.
fn follow_typing() {
  if not game.is_finished { focus.move_to_selection() }
}

fn move(direction: Direction) {
  selection.select(cursor.moved(game.puzzle.nodes, selection.at, direction))
  focus.move_to_selection()
}

// The browser has an Undo of its own, which edits the field that was last typed in, wherever the
// focus is now. It takes all the notes for one text, so it's only left the number that's being
// typed in Puzzle No.
fn is_stray_undo(handle: EventHandle) -> Bool {
  event = browser.event_of(handle)?.as<InputEvent>() else return false
  event.input_type is "historyUndo" | "historyRedo"
    and event.target_element?.matches("#{focus.id_of(:number_field)}:focus") != true
}

// It can come from any key or from the browser's menu, so the whole page listens for it.
pub fn stop_stray_undo(event: TextEvent) {
  if is_stray_undo(event.handle) { event.prevent_default() }
}

// A browser doesn't let every edit be stopped, and a stray Undo that gets through mustn't be saved.
pub fn type_in_note(handle: EventHandle, note: Str) {
  if not is_stray_undo(handle) { typing.type_note(note) }
}
