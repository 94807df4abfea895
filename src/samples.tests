// Bridges for the tests of other modules, and a short way to write down a graph.
import random
import ./bond_graph { BondGraph }
import ./model { Model }
import ./parser

// Lists each link as its two ends. A junction is written as its symbol and its name.
pub fn outline(graph: BondGraph) -> List<Text> {
  labels: List<Text> = graph.junctions.map(junction => "{junction.shares.symbol}:{junction.name}")
  graph.links.map(link => match link.target {
    :junction(target) => "{labels[link.junction]} {labels[target]}"
    :component(component) => "{labels[link.junction]} {component.name}"
  })
}

// Up to six points, connected at random, with loops, loose ends and sources that clash.
pub fn tangle(seed: Size) -> Model {
  var rng = random.new(u64(seed))
  loop {
    point_count = 1 + rng.below(6)
    var text = ""
    for point in 0..point_count {
      mass = 1 + rng.below(1_000_000)
      text.add(if rng.below(2) == 0 { "mass p{point} {mass}\n" } else { "joint p{point}\n" })
    }

    for number in 0..=rng.below(2 * point_count) {
      one = rng.below(point_count)
      other = rng.below(point_count)
      ends: Text = if one == other { "p{one} ground" } else { "p{one} p{other}" }
      value = 1 + rng.below(1_000_000)
      text.add(match rng.below(10) {
        0 => "wave c{number} p{one} {value}\n"
        1 => "motion c{number} p{one} {value}\n"
        2 | 3 => "strut c{number} {ends}\n"
        4 | 5 => "damper c{number} {ends} {value}\n"
        else => "spring c{number} {ends} {value}\n"
      })
    }

    return parser.parse(text) catch mistake {
      if not mistake.message.starts_with("nothing connects") { panic("a sample is malformed") }
      continue
    }
  }
}
