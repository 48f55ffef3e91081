// What the water does when an inlet is turned.
import ./plumbing { Node, balances, cold, hot, obeys_law, shares }

// The pipes were only laid to give whole numbers for the solution. So a turn can leave a junction
// between two degrees, which the law forbids.
pub type Flow = whole(temperatures: List<Int>) | fraction(junction: Int)

// Turns one inlet the other way, and runs the water down from the top.
pub fn after_turning(nodes: [Node], before: [Int], inlet: Int) -> Flow {
  require before.size == nodes.size and nodes[inlet].is_inlet()

  // That inlet is turned and no other, and every junction is still a whole, exact average.
  claim if result is :whole(after) {
    balances(nodes, after) and is_turned(nodes, before, after, inlet)
  }

  // If any whole numbers obey the law with the inlets set that way, it gives just those. So no turn
  // is refused without need, and putting the last inlet back gives the solution.
  claim every lawful: List<Int> {
    if balances(nodes, lawful) and is_turned(nodes, before, lawful, inlet) {
      result == :whole(lawful)
    }
  }

  var water = List<Int>()
  for at, node in nodes {
    invariant water.size == at
    invariant every done in 0..at { obeys_law(nodes[done], water[done], water) }
    invariant is_turned(nodes[..at], before, water, inlet)
    invariant every lawful: List<Int> {
      if balances(nodes, lawful) and is_turned(nodes, before, lawful, inlet) {
        every done in 0..at { water[done] == lawful[done] }
      }
    }

    spec above = water
    if node.is_inlet() {
      was_hot = before[at] == hot
      is_hot = if at == inlet { not was_hot } else { was_hot }
      water.push(if is_hot { hot } else { cold })
    } else {
      water.push(whole_average(node, water) else return :fraction(at))
    }

    prove every done in 0..=at { obeys_law(nodes[done], water[done], water) } by {
      ignores_water_below(nodes[done], water[done], above, water)
    }
  }

  :whole(water)
}

spec fn is_turned(nodes: [Node], before: [Int], after: [Int], inlet: Int) -> Bool {
  every at, node in nodes {
    if node.feeds.is_empty() { ((after[at] == hot) != (before[at] == hot)) == (at == inlet) }
  }
}

proof fn ignores_water_below(node: Node, temperature: Int, above: [Int], water: [Int]) {
  require obeys_law(node, temperature, above)
  require above.size <= water.size and every at, known in above { water[at] == known }
  claim obeys_law(node, temperature, water)
}

fn whole_average(junction: Node, water: [Int]) -> Int? {
  require not junction.is_inlet()
  claim every pipe in junction.feeds { 0 <= pipe.from < water.size }
  claim if every known in water { cold <= known <= hot } {
    every temperature: Int {
      obeys_law(junction, temperature, water) == (result == temperature)
    }
  }

  sum = junction.weighted_sum(water)
  if sum % junction.total_weight() != 0 { return none }

  sum / junction.total_weight()
}

pub fn can_any_turn(nodes: [Node], water: [Int]) -> Bool {
  any at, node in nodes {
    node.is_inlet() and after_turning(nodes, water, at) is :whole(_)
  }
}
