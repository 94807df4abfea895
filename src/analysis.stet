// Takes a bridge through each step from its model to its finished graph.
import ./bond_graph { components }
import ./build
import ./causality { CausalGraph, CausalLink }
import ./model { Model, Variety }
import ./sections
import ./simplify

pub fn graph_of(bridge: Model) -> CausalGraph {
  // The finished graph has each of the bridge's components once, unchanged, and no others.
  claim is_permutation(components(result.links.map(causal => causal.link)), bridge.components)
  claim every variety: Variety {
    sections.graph_tally(result.links, variety)
      == bridge.components.count(each => model.is_of(each, variety))
  }

  graph = causality.assign(simplify.simplified(build.from_model(bridge)))
  prove every variety: Variety {
    sections.graph_tally(graph.links, variety)
      == bridge.components.count(each => model.is_of(each, variety))
  } by {
    tally_counts_components(graph.links, variety)
  }

  graph
}

proof fn tally_counts_components(links: [CausalLink], variety: Variety) {
  claim sections.graph_tally(links, variety)
    == components(links.map(causal => causal.link)).count(each => model.is_of(each, variety))

  if links.size > 0 { tally_counts_components(links[..links.size - 1], variety) }
}
