// What "range and divisibility reasoning" means, in terms of the pipes alone. The solver is proved
// to need no more than this. Nothing here ever runs.
//
// A player lists the temperatures that each node could have, and then crosses some out.
import ./divisibility { divides }
import ./plumbing { Node, balances, cold, hot, shares }

// A pick takes one temperature from each node's list.
pub spec fn is_pick(pick: [Int], lists: [List<Int>]) -> Bool {
  pick.size == lists.size and every at, list in lists { list.has(pick[at]) }
}

// Whether these temperatures are all on the lists that a player starts with.
pub spec fn is_plausible(pick: [Int], nodes: [Node], known: [Int?]) -> Bool {
  pick.size == nodes.size and known.size == nodes.size and every at, node in nodes {
    cold <= pick[at] <= hot
      and (not node.feeds.is_empty() or pick[at] == cold or pick[at] == hot)
      and (known[at] is none or known[at] == pick[at])
  }
}

// Whether the lists have only what a player would start with, given the known numbers.
pub spec fn starts_from(lists: [List<Int>], nodes: [Node], known: [Int?]) -> Bool {
  every pick: List<Int> {
    if is_pick(pick, lists) { is_plausible(pick, nodes, known) }
  }
}

// How far a junction's feeds add up to more than they should. The law is that this is zero.
pub spec fn excess(junction: Int, node: Node, pick: [Int]) -> Int {
  node.feeds.sum(pipe => shares(pipe) * (pick.get(pipe.from) else 0))
    - node.feeds.sum(pipe => shares(pipe)) * (pick.get(junction) else 0)
}

// The thought that node `at` has this temperature, to be tested at a single junction.
pub spec data Thought { at: Int, temperature: Int, junction: Int, node: Node }

pub spec fn supposes(pick: [Int], thought: Thought, lists: [List<Int>]) -> Bool {
  is_pick(pick, lists) and pick.get(thought.at) == thought.temperature
}

// Whatever else is picked, the feeds are always too hot, or they're always too cold.
pub spec fn fails_by_range(thought: Thought, lists: [List<Int>]) -> Bool {
  is_too_hot = every pick: List<Int> {
    if supposes(pick, thought, lists) { excess(thought.junction, thought.node, pick) > 0 }
  }

  is_too_cold = every pick: List<Int> {
    if supposes(pick, thought, lists) { excess(thought.junction, thought.node, pick) < 0 }
  }

  is_too_hot or is_too_cold
}

// Whatever else is picked, the excess always leaves the same remainder, and that isn't zero.
pub spec fn fails_by_divisor(thought: Thought, lists: [List<Int>], divisor: Int) -> Bool {
  every one: List<Int> {
    every other: List<Int> {
      if supposes(one, thought, lists) and supposes(other, thought, lists) {
        over = excess(thought.junction, thought.node, one)
        not divides(divisor, over)
          and divides(divisor, over - excess(thought.junction, thought.node, other))
      }
    }
  }
}

pub spec fn can_cross_out(thought: Thought, lists: [List<Int>]) -> Bool {
  fails_by_range(thought, lists) or any divisor: Int { fails_by_divisor(thought, lists, divisor) }
}

// No junction lets the player cross out anything more.
pub spec fn has_no_move(nodes: [Node], lists: [List<Int>]) -> Bool {
  lists.size == nodes.size and every junction, node in nodes {
    every at, list in lists {
      every temperature in list {
        not can_cross_out(Thought { at, temperature, junction, node }, lists)
      }
    }
  }
}

// These moves are fair ones, since they never cross out a true temperature.
pub proof fn keeps_the_truth(
  nodes: [Node],
  lists: [List<Int>],
  truth: List<Int>,
  thought: Thought,
) {
  require balances(nodes, truth) and nodes.get(thought.junction) == thought.node
  require supposes(truth, thought, lists)
  claim not can_cross_out(thought, lists)
}
