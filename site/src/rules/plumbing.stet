// A building's plumbing is a list of nodes, from the top row down and from left to right. A node is
// known by its position in that list, and a list of temperatures has one for each node.

pub const cold = 10
pub const hot = 70
claim cold == 10 and hot == 70  // The page says so in words.

// A bather shivers below this, and is scalded above it.
pub const comfortable = 40

pub type Temperature = Int where cold <= it <= hot

pub table Width | weight: Int {
  narrow        | 1
  wide          | 2
}

pub data Pipe { from: Int, width: Width }

// A node that no pipe feeds is an inlet, and any other is a junction. The rows are staggered like
// bricks, so neighbors in a row are two columns apart.
pub data Node { row: Int, column: Int, feeds: List<Pipe> = [] }

pub fn Node.is_inlet(self) -> Bool { @feeds.is_empty() }

pub fn Node.is_fed_by(self, at: Int) -> Bool { @feeds.any(pipe => pipe.from == at) }

// What a junction's average is divided by.
pub fn Node.total_weight(self) -> Int { @feeds.sum(pipe => pipe.width.weight) }

pub fn Node.weighted_sum(self, temperatures: [Int]) -> Int {
  @feeds.sum(pipe => pipe.width.weight * temperatures[pipe.from])
}

// A wide pipe counts twice. The law says so apart from Width's table, so that a slip in the table
// can't change the law too.
pub spec fn shares(pipe: Pipe) -> Int {
  if pipe.width == :wide { 2 } else { 1 }
}

// This is the puzzle's one law. An inlet runs hot or cold, and a junction is exactly the weighted
// average of its feeds, which puts it somewhere between the two.
pub spec fn obeys_law(node: Node, temperature: Int, temperatures: [Int]) -> Bool {
  if node.feeds.is_empty() { return temperature == cold or temperature == hot }
  if not cold <= temperature <= hot { return false }

  (every pipe in node.feeds { 0 <= pipe.from < temperatures.size })
    and node.feeds.sum(pipe => shares(pipe)) * temperature
      == node.feeds.sum(pipe => shares(pipe) * temperatures[pipe.from])
}

pub spec fn balances(nodes: [Node], temperatures: [Int]) -> Bool {
  temperatures.size == nodes.size
    and every at, node in nodes { obeys_law(node, temperatures[at], temperatures) }
}

pub fn is_balanced(nodes: [Node], temperatures: [Int]) -> Bool {
  claim result == balances(nodes, temperatures)

  if temperatures.size != nodes.size { return false }
  for at, node in nodes {
    if not node.can_be(temperatures[at], temperatures) { return false }
  }

  true
}

fn Node.can_be(self, temperature: Int, temperatures: [Int]) -> Bool {
  claim result == obeys_law(self, temperature, temperatures)

  if @is_inlet() { return temperature == cold or temperature == hot }
  if not cold <= temperature <= hot { return false }

  @feeds.all(pipe => 0 <= pipe.from < temperatures.size)
    and @total_weight() * temperature == @weighted_sum(temperatures)
}

// I and O are left out, since they look like digits in a sum.
const letters = "ABCDEFGHJKLMNPQRSTUVWXYZ"

pub fn name_of(at: Int) -> Str { letters[at..at + 1] }
