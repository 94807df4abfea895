// Bridges for the tests of other modules, and a short way to write down a graph.
import ./bond_graph { BondGraph }

// Lists each link as its two ends. A junction is written as its symbol and its name.
pub fn outline(graph: BondGraph) -> List<Text> {
  labels: List<Text> = graph.junctions.map(junction => "{junction.shares.symbol}:{junction.name}")
  graph.links.map(link => match link.target {
    :junction(target) => "{labels[link.junction]} {labels[target]}"
    :component(component) => "{labels[link.junction]} {component.name}"
  })
}
