// Takes a bridge through each step from its model to its finished graph.
import ./build
import ./causality { CausalGraph }
import ./model { Model }
import ./simplify

pub fn graph_of(bridge: Model) -> CausalGraph {
  causality.assign(simplify.simplified(build.from_model(bridge)))
}
