// Fills a grid as a patient person would, by listing every temperature at each node and crossing
// some out. It's a model to hold the solver against, so it must share no code with that.
import ./plumbing { Node }
import ./samples { hut }

// Rubs out its lists and starts again after `depth` rounds, keeping only the numbers that it found.
pub fn fill_by_hand(nodes: [Node], known: [Int?], depth: Int) -> List<Int?> {
  var lists = List.filled_by(nodes.size, at => first_list(nodes[at], known[at]))
  for _ in 0..depth { lists = cross_out(nodes, lists) }

  found = lists.map(it => if it.size == 1 { some(it[0]) } else { none })
  if found == known { found } else { fill_by_hand(nodes, found, depth) }
}

fn first_list(node: Node, known: Int?) -> List<Int> {
  if known is some(temperature) { return [temperature] }
  if node.feeds.is_empty() { return [10, 70] }

  List.filled_by(61, n => 10 + n)
}

// One round looks at each junction by itself.
fn cross_out(nodes: [Node], lists: [List<Int>]) -> List<List<Int>> {
  var kept: List<List<Int>> = lists
  for junction, node in nodes {
    if node.feeds.is_empty() { continue }

    // With the junction counted against its feeds, these multiples have to add up to zero.
    feeds = node.feeds.map(pipe => (pipe.from, if pipe.width == :wide { 2 } else { 1 }))
    parts = feeds + [(junction, -feeds.sum(it => it.1))]
    for (at, times) in parts {
      var least = 0, most = 0, divisor = 0
      for (other, other_times) in parts.filter(it => it.0 != at) {
        amounts = lists[other].map(n => other_times * n).sorted()
        least += amounts[0]
        most += amounts[amounts.size - 1]
        for amount in amounts { divisor = divisor.gcd(amount - amounts[0]) }
      }

      kept[at].retain(n => times * n + least <= 0 <= times * n + most)
      if divisor > 1 { kept[at].retain(n => (times * n + least) % divisor == 0) }
    }
  }

  kept
}

test "the hut is filled from its bottom thermometer in two rounds, and not in one" {
  known: List<Int?> = [none, none, none, none, none, 35]
  expect fill_by_hand(hut(), known, 1) == known
  expect fill_by_hand(hut(), known, 2) == [70, 10, 70, 40, 30, 35]
}
