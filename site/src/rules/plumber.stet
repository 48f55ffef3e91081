// Lays pipes at random. Nothing here needs a proof, since a Puzzle checks whatever it's made from.
import random { Rng }
import ./building { Building }
import ./plumbing { Node, Pipe, Width, cold, comfortable, hot }

pub data Draft { nodes: List<Node> = [], temperatures: List<Int> = [] }

// It's none if the pipes so far leave some junction with no whole-number average.
pub fn lay_pipes(building: Building, edit rng: Rng) -> Draft? {
  var draft = Draft {}
  for row in 0..building.rows {
    for column in row % 2..=building.last_column() by 2 {
      if has_inlet_at(building, row, column) {
        draft.nodes.push(Node { row, column })
        draft.temperatures.push(if rng.below(2) == 0 { cold } else { hot })
      } else {
        junction = try draft.choose_junction(row, column, edit rng)
        draft.temperatures.push(draft.average(junction))
        draft.nodes.push(junction)
      }
    }
  }

  draft
}

// Averages drift toward the middle, so a large building takes in fresh water through its walls.
fn has_inlet_at(building: Building, row: Int, column: Int) -> Bool {
  is_at_wall = column == 0 or column == building.last_column()
  row == 0 or (building.has_side_inlets and row == 2 and is_at_wall)
}

fn Draft.average(self, junction: Node) -> Int {
  junction.weighted_sum(@temperatures) / junction.total_weight()
}

fn Draft.choose_junction(self, row: Int, column: Int, edit rng: Rng) -> Node? {
  var scored = List<(Int, Node)>()
  for feeds in ways_to_feed(@sources_for(row, column)) {
    junction = Node { row, column, feeds }
    if junction.weighted_sum(@temperatures) % junction.total_weight() != 0 { continue }

    // Fresh numbers make a livelier puzzle, and fewer pipes make the sums easier to hold in mind.
    repeats = @temperatures.count(it => it == @average(junction))
    scored.push((rng.below(20) + 10 * repeats + 7 * feeds.size, junction))
  }

  (_, best) = try scored.min_by(it => it.0)
  best
}

// A pipe can come from either node diagonally above, or straight down between those two. So no
// pipes ever cross.
fn Draft.sources_for(self, row: Int, column: Int) -> List<Int> {
  places = [(row - 1, column - 1), (row - 2, column), (row - 1, column + 1)]
  places.filter_map(place => @nodes.find_where(node => (node.row, node.column) == place))
}

// A junction needs two feeds to be a mix, and a narrow one, since all wide is the same as all
// narrow.
fn ways_to_feed(sources: [Int]) -> List<List<Pipe>> {
  var ways: List<List<Pipe>> = [[]]
  for from in sources {
    longer = ways.flat_map(feeds => Width.all.map(width => feeds + [Pipe { from, width }]))
    ways.append(longer)
  }

  ways.filter(feeds => feeds.size >= 2 and feeds.any(pipe => pipe.width == :narrow))
}

// Whether these pipes are worth making a puzzle of.
pub fn Draft.is_lively(self, building: Building) -> Bool {
  var showers = List<Int>(), unmixed = 0
  for at, node in @nodes {
    temperature = @temperatures[at]
    if not node.is_inlet() and (temperature == cold or temperature == hot) { unmixed += 1 }
    if node.row == building.rows - 1 {
      showers.push(temperature)
    } else if not @nodes.any(other => other.is_fed_by(at)) {
      return false
    }
  }

  unmixed <= building.rows / 2
    and not showers.has(comfortable)
    and showers.any(it => it < comfortable)
    and showers.any(it => it > comfortable)
}
