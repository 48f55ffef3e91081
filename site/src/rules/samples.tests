import ./plumbing { Node, Pipe }
import ./puzzle { Puzzle }

pub fn narrow(from: Int) -> Pipe { Pipe { from, width: :narrow } }
pub fn wide(from: Int) -> Pipe { Pipe { from, width: :wide } }

// A building that's small enough to work out by hand. A doubled line is a wide pipe.
//
//   A 70    B 10    C 70
//      \    /  \\   /
//       D 40    E 30
//          \    /
//           F 35
pub fn hut() -> List<Node> {
  [
    Node { row: 0, column: 0 },
    Node { row: 0, column: 2 },
    Node { row: 0, column: 4 },
    Node { row: 1, column: 1, feeds: [narrow(0), narrow(1)] },
    Node { row: 1, column: 3, feeds: [wide(1), narrow(2)] },
    Node { row: 2, column: 2, feeds: [narrow(3), narrow(4)] },
  ]
}

pub const hut_temperatures: List<Int> = [70, 10, 70, 40, 30, 35]

// The hut, with a thermometer on F alone.
pub fn hut_puzzle() -> Puzzle {
  var made = puzzle.fully_metered(hut(), hut_temperatures, 2) else panic("the hut can be solved")
  for at in 0..6 { made.remove_if_spare(at) }

  made
}
