import ./deduction { has_no_move, is_pick, starts_from }
import ./plumbing { Node, balances, is_balanced }
import ./solver { can_fill, solves }

pub type Puzzle {
  pub readonly nodes: List<Node>,
  pub readonly solution: List<Int>,
  pub readonly thermometers: List<Int?>,
  pub readonly reach: Int,
}
  // Every junction is a whole number that equals the weighted average of its feeds exactly.
  claim balances(@nodes, @solution)
  // Every thermometer tells the truth.
  claim solves(@solution, @nodes, @thermometers)
  // Range and divisibility are enough to get from the thermometers to every other node.
  claim can_fill(@nodes, @thermometers, @reach)

// Starts a puzzle with a thermometer on every junction. It's none if the temperatures break the
// law, or if even that many thermometers leave an inlet in doubt.
pub fn fully_metered(nodes: [Node], solution: [Int], reach: Int) -> Puzzle? {
  if not is_balanced(nodes, solution) { return none }
  thermometers =
    List.filled_by(nodes.size, at => if nodes[at].is_inlet() { none } else { some(solution[at]) })
  if not can_fill(nodes, thermometers, reach) { return none }

  Puzzle { nodes, solution, thermometers, reach }
}

// Takes a thermometer away, unless reasoning would then get stuck.
pub fn Puzzle.remove_if_spare(edit self, at: Int) {
  var fewer = copy @thermometers
  fewer[at] = none
  if can_fill(@nodes, fewer, @reach) { @thermometers = fewer }
}

pub fn Puzzle.has_thermometer(self, at: Int) -> Bool { @thermometers[at] is not none }

// The bottom row of junctions, each of which runs a shower.
pub fn Puzzle.showers(self) -> List<Int> {
  bottom = @nodes.last()?.row
  List.filled_by(@nodes.size, at => at).filter(at => @nodes[at].row == bottom)
}

// Nobody can find an answer that fits the pipes and the thermometers, and be told that it's wrong.
pub proof fn has_one_solution(puzzle: Puzzle, answer: List<Int>) {
  require solves(answer, puzzle.nodes, puzzle.thermometers)
  claim answer == puzzle.solution
}

// Nobody has to guess. However far a player has got, if their lists still have the solution and
// anything else, then range or divisibility at some one junction crosses out more.
pub proof fn never_needs_a_guess(puzzle: Puzzle, lists: List<List<Int>>, other: List<Int>) {
  require starts_from(lists, puzzle.nodes, puzzle.thermometers)
  require is_pick(puzzle.solution, lists) and is_pick(other, lists) and other != puzzle.solution
  claim not has_no_move(puzzle.nodes, lists)
}
