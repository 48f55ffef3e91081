// The lemmas that tie an equation to the law, and to a player's moves.
part of equation

pub proof fn no_move_leaves_it_spent(equation: Equation, nodes: [Node], lists: [List<Int>]) {
  require is_rearranged(equation, nodes) and has_no_move(nodes, lists)
  claim is_spent(equation, lists)

  prove every total: Span {
    every pick: List<Int> {
      if encloses(total, equation.rest, lists) and is_pick(pick, lists) {
        within(total, total_of([equation.target], pick))
      }
    }
  } by {
    is_kept(equation, nodes, lists, total, pick)
  }
}

proof fn is_kept(
  equation: Equation,
  nodes: [Node],
  lists: [List<Int>],
  total: Span,
  pick: List<Int>,
) {
  require is_rearranged(equation, nodes) and has_no_move(nodes, lists)
  require encloses(total, equation.rest, lists) and is_pick(pick, lists)
  claim within(total, total_of([equation.target], pick))

  left = total_of([equation.target], pick)
  junction = equation.junction
  at = if 0 <= equation.target.at < pick.size { equation.target.at } else { junction }
  thought = Thought { at, temperature: pick[at], junction, node: nodes[junction] }

  // The player couldn't cross the target's temperature out.
  prove not can_cross_out(thought, lists)
  prove every other: List<Int> {
    if supposes(other, thought, lists) { within(total, gap(equation, other) + left) }
  }

  // But they could have, if the left side were out of the total's range, or out of step with it.
  prove if not total.low <= left <= total.high { fails_by_range(thought, lists) }
  prove if not divides(total.step, left - total.low) {
    fails_by_divisor(thought, lists, total.step)
  }
}

proof fn rearranged_holds(equation: Equation, nodes: [Node], temperatures: List<Int>) {
  require is_rearranged(equation, nodes) and balances(nodes, temperatures)
  claim holds(equation, temperatures)

  // The law leaves a junction no excess, and so leaves its equations no gap.
  prove excess(equation.junction, nodes[equation.junction], temperatures) == 0
  prove gap(equation, temperatures) == 0
}
