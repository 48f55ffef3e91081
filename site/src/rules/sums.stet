// Writes out a junction's arithmetic, with a number wherever the grid has one and a letter
// elsewhere.
import ./equation { Term, average_at }
import ./plumbing { Node, name_of }

pub fn average_text(nodes: [Node], grid: [Int?], at: Int) -> Text {
  average = average_at(at, nodes[at])
  "{symbol(grid, at)} = ({sum_text(average.rest, grid)}) ÷ {average.target.times}"
}

// The first term's sign is left to the caller.
pub fn sum_text(terms: [Term], grid: [Int?]) -> Text {
  var text = ""
  for place, term in terms {
    if place > 0 {
      text.add(if term.times < 0 { " − " } else { " + " })
    }

    if term.times.abs() != 1 { text.add("{term.times.abs()}×") }
    text.add(symbol(grid, term.at))
  }

  text
}

fn symbol(grid: [Int?], at: Int) -> Text {
  if grid[at] is some(temperature) { "{temperature}" } else { name_of(at) }
}
