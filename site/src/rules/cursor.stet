import ./plumbing { Node }

pub type Direction = up | down | left | right

// Where an arrow key leads. The rows are staggered, so Up and Down zigzag, and each undoes the
// other.
pub fn moved(nodes: [Node], at: Int, direction: Direction) -> Int {
  Node { row, column, .. } = nodes[at]
  zigzag = if row % 2 == 0 { column + 1 } else { column - 1 }
  (to_row, to_column) = match direction {
    :up => (row - 1, zigzag)
    :down => (row + 1, zigzag)
    :left => (row, column - 2)
    :right => (row, column + 2)
  }

  nodes.find_last_where(node => node.row == to_row and node.column <= to_column) else at
}
