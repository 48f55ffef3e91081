// What the water does when an inlet is turned.
import ./plumbing { Node, cold, hot }

// The pipes were only laid to give whole numbers for the solution. So a turn can leave a junction
// between two degrees, which the law forbids.
pub type Flow = whole(temperatures: List<Int>) | fraction(junction: Int)

// Turns one inlet the other way, and runs the water down from the top.
pub fn after_turning(nodes: [Node], before: [Int], inlet: Int) -> Flow {
  require nodes[inlet].is_inlet()

  var water = List<Int>()
  for at, node in nodes {
    if node.is_inlet() {
      water.push(if at == inlet { opposite(before[at]) } else { before[at] })
      continue
    }

    sum = node.weighted_sum(water)
    if sum % node.total_weight() != 0 { return :fraction(at) }
    water.push(sum / node.total_weight())
  }

  :whole(water)
}

pub fn can_any_turn(nodes: [Node], water: [Int]) -> Bool {
  any at, node in nodes {
    node.is_inlet() and after_turning(nodes, water, at) is :whole(_)
  }
}

fn opposite(temperature: Int) -> Int {
  if temperature == cold { hot } else { cold }
}
