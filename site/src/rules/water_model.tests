// A model of the water, to hold the generator and the taps against. It must share no code with the
// rules, however like water.stet it looks.
import ./plumbing { Node }

// Runs the water down from the inlets whose bits are set in `hot_inlets`. It gives none if some
// junction isn't a whole number.
pub fn run_water(nodes: [Node], hot_inlets: Int) -> List<Int>? {
  var temperatures = List<Int>(), bits = hot_inlets
  for node in nodes {
    if node.feeds.is_empty() {
      temperatures.push(if bits % 2 == 1 { 70 } else { 10 })
      bits /= 2
      continue
    }

    shares = node.feeds.flat_map(
      pipe => List.filled(if pipe.width == :wide { 2 } else { 1 }, temperatures[pipe.from])
    )
    if shares.sum() % shares.size != 0 { return none }
    temperatures.push(shares.sum() / shares.size)
  }

  temperatures
}
