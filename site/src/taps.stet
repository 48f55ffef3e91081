// The inlets that the player has turned since the water came on. None of this is saved.
import ./focus
import ./game
import ./navigation
import ./rules/building { Address }
import ./rules/plumbing { name_of }
import ./rules/water { after_turning }
import ./selection

// It names its puzzle, so that it's never drawn on the next one.
data Trial { address: Address, temperatures: List<Int>, changed: List<Int> }

// An inlet that wouldn't turn, and the junction that it would have left between two degrees.
pub data StuckInlet { inlet: Int, junction: Int }

var latest: Trial? = none
pub var stuck: StuckInlet? = none

live trial = if game.is_finished and @latest?.address == navigation.address {
  @latest
} else {
  none
}

pub live has_been_tried = @trial is not none
pub live temperatures = @trial?.temperatures else game.puzzle.solution
pub live is_any_turned = @temperatures != game.puzzle.solution
pub live can_any_turn = water.can_any_turn(game.puzzle.nodes, @temperatures)

// What the dials and the pipes show.
pub live on_dials: List<Int?> = @trial?.temperatures.map(it => some(it)) else game.grid

// What a screen reader is told of the last turn.
pub live news =
  (@trial?.changed else []).map(at => "{name_of(at)} is now {@temperatures[at]}°.").join(" ")

pub fn turn(at: Int) {
  // Marks, notes and solved puzzles are all in the browser's storage.
  claim never uses Storage

  selection.select(at)
  if not game.puzzle.nodes[at].is_inlet() { return }

  match after_turning(game.puzzle.nodes, @temperatures, at) {
    :whole(after) => show(after)
    :fraction(junction) => @stuck = StuckInlet { inlet: at, junction }
  }
}

pub fn put_back() {
  claim never uses Storage

  show(game.puzzle.solution)
  focus.move_to(:next_puzzle)
}

fn show(after: [Int]) {
  changed = List.filled_by(after.size, at => at).filter(at => after[at] != @temperatures[at])
  @latest = Trial { address: navigation.address, temperatures: after, changed }
  @stuck = none
}

task forget_when_left {
  restart on navigation.address, game.is_finished

  @latest = none
  @stuck = none
}
