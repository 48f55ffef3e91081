// The dial that the keys and the keypad write on.
import ./game
import ./typing

// Until the player chooses a node, the first thermometer is selected, since that's where to start.
var chosen: Int? = none
pub live at = @chosen else game.puzzle.thermometers.find_where(it => it is not none) else 0

pub live is_on_inlet = game.puzzle.nodes[@at].is_inlet()
pub live can_take_mark = not game.puzzle.has_thermometer(@at)
pub live can_take_note = not @is_on_inlet and game.grid[@at] is none

pub fn select(node: Int) {
  @chosen = node
  typing.stop()
}

// This is `select` for a click or an Enter on a dial. Staying on a dial isn't moving on, so a
// refused number's reason outlasts it, though half a number doesn't.
pub fn select_or_stay(node: Int) {
  if node != @at or typing.tens is not none { select(node) }
}

pub fn reset() {
  @chosen = none
  typing.stop()
}
