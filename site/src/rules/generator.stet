import random { Rng }
import ./building { Address, Building }
import ./plumber
import ./puzzle { Puzzle, fully_metered }
import ./solver

// Tries one set of pipes after another, until one makes a puzzle that suits the building.
pub fn puzzle_at(address: Address) -> Puzzle {
  var rng = random.stream(address.number, Int(address.building))
  loop {
    if attempt(address.building, edit rng) is some(found) { return found }
  }
}

fn attempt(building: Building, edit rng: Rng) -> Puzzle? {
  draft = try plumber.lay_pipes(building, edit rng)
  if not draft.is_lively(building) { return none }

  var made = try fully_metered(draft.nodes, draft.temperatures, building.reach)
  for at in removal_order(made, edit rng) { made.remove_if_spare(at) }

  is_too_easy = solver.can_fill(made.nodes, made.thermometers, building.reach - 1)
  if is_too_easy { none } else { made }
}

// The upper thermometers tend to go first, so that the player has to work back up the pipes.
fn removal_order(metered: Puzzle, edit rng: Rng) -> List<Int> {
  var ranked = List<(Int, Int)>()
  for at, node in metered.nodes {
    if metered.has_thermometer(at) { ranked.push((40 * node.row + rng.below(100), at)) }
  }

  ranked.sorted().map(it => it.1)
}
