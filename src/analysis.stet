// Takes a bridge through each step from its model to its finished graph.
import ./bond_graph { components }
import ./build
import ./causality { CausalGraph }
import ./model { Model }
import ./simplify

pub fn graph_of(bridge: Model) -> CausalGraph {
  // The finished graph has each of the bridge's components once, unchanged, and no others.
  claim is_permutation(components(result.links.map(causal => causal.link)), bridge.components)

  causality.assign(simplify.simplified(build.from_model(bridge)))
}
