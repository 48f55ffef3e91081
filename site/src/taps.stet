// The inlets that the player has turned since the water came on. None of this is saved.
import ./game
import ./rules/building { Address }
import ./rules/water { after_turning }

// It names its puzzle, so that it's never drawn on the next one.
data Trial { address: Address, temperatures: List<Int> }

var latest: Trial? = none

live trial = if game.is_finished and @latest?.address == game.address { @latest } else { none }
pub live has_been_tried = @trial is not none
pub live temperatures = @trial?.temperatures else game.puzzle.solution

// What the dials and the pipes show.
pub live grid: List<Int?> = @trial?.temperatures.map(it => some(it)) else game.grid

pub fn turn(at: Int) {
  game.select(at)
  if not game.puzzle.nodes[at].is_inlet() { return }

  if after_turning(game.puzzle.nodes, @temperatures, at) is :whole(after) {
    @latest = Trial { address: game.address, temperatures: after }
  }
}

task forget_when_left {
  restart on game.address, game.is_finished

  @latest = none
}
