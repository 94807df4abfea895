// What it means for a section to describe its part of the graph, in the terms that `cut` claims.
part of sections

// How many of these junctions are in a section.
pub spec fn member_count(junctions: [Junction], section: Int) -> Int {
  junctions.count(junction => junction.section == section)
}

// A junction's position within its section.
pub spec fn position(junctions: [Junction], at: Int) -> Int {
  member = junctions.get(at) else return -1
  member_count(junctions[..at], member.section)
}

// Whether `far_end` says where the junction `to` is, as seen from the junction `from`.
spec fn points_to(far_end: FarEnd, junctions: [Junction], from: Int, to: Int) -> Bool {
  here = junctions.get(from) else return false
  there = junctions.get(to) else return false
  is_to_sea = there.is_offshore and there.section > here.section
  match far_end {
    :component(_, _) => false
    :junction(distance, junction) => not is_to_sea
      and there.section == here.section + distance
      and junction == position(junctions, to)
    :sea(section, junction) =>
      is_to_sea and there.section == section and junction == position(junctions, to)
    :earlier_section(distance) => distance > 0 and there.section == here.section - distance
  }
}

// Whether a link starts at this junction, and `arm` is what it looks like from there.
spec fn starts_as(causal: CausalLink, junctions: [Junction], at: Int, arm: Arm) -> Bool {
  causal.link.junction == at
    and arm.far_end_sets == causal.target_sets
    and match causal.link.target {
      :junction(far) => arm.power_leaves and points_to(arm.far_end, junctions, at, far)
      :component(component) => arm.power_leaves == (component.kind is not :wave | :motion)
        and arm.far_end == :component(component.kind, component.value)
    }
}

// The same, for a link whose target is this junction.
spec fn ends_as(causal: CausalLink, junctions: [Junction], at: Int, arm: Arm) -> Bool {
  causal.link.target is :junction(target)
    and target == at
    and arm.far_end_sets != causal.target_sets
    and not arm.power_leaves
    and points_to(arm.far_end, junctions, at, causal.link.junction)
}

// How many of a junction's links have this arm's far end, direction of cause and half arrow.
pub spec fn links_like(junctions: [Junction], links: [CausalLink], at: Int, arm: Arm) -> Int {
  links.count(causal => starts_as(causal, junctions, at, arm))
    + links.count(causal => ends_as(causal, junctions, at, arm))
}

// Whether a shape has all that's so of a junction and its links, and nothing else.
spec fn describes(shape: JunctionShape, graph: CausalGraph, at: Int) -> Bool {
  0 <= at < graph.junctions.size
    and shape.shares == graph.junctions[at].shares
    and shape.conflict == graph.conflicts[at]
    and every arm: Arm {
      shape.arms.count(each => each == arm) == links_like(graph.junctions, graph.links, at, arm)
    }
}

// Whether the junction is described in its own section, at its own position.
pub spec fn is_described(sections: [Section], graph: CausalGraph, at: Int) -> Bool {
  junction = graph.junctions.get(at) else return false
  section = sections.get(junction.section) else return false
  section.shape.get(position(graph.junctions, at)) is some(shape) and describes(shape, graph, at)
}

// Two junctions are of one kind, and their links have the same far ends and the same directions.
pub spec fn are_alike(graph: CausalGraph, one: Int, other: Int) -> Bool {
  graph.junctions.get(one)?.shares == graph.junctions.get(other)?.shares
    and graph.conflicts.get(one) == graph.conflicts.get(other)
    and every arm: Arm {
      links_like(graph.junctions, graph.links, one, arm)
        == links_like(graph.junctions, graph.links, other, arm)
    }
}

// This is why it's enough for the search for folds to compare shapes.
pub proof fn equal_shapes_are_alike(sections: [Section], graph: CausalGraph, one: Int, other: Int) {
  require is_described(sections, graph, one), is_described(sections, graph, other)
  require sections[graph.junctions[one].section].shape
    == sections[graph.junctions[other].section].shape
  require position(graph.junctions, one) == position(graph.junctions, other)
  claim are_alike(graph, one, other)

  first = sections[graph.junctions[one].section].shape[position(graph.junctions, one)]
  second = sections[graph.junctions[other].section].shape[position(graph.junctions, other)]
  prove every arm: Arm {
    first.arms.count(each => each == arm) == second.arms.count(each => each == arm)
  }
}

pub spec fn leads_to(arm: Arm, variety: Variety) -> Bool {
  arm.far_end is :component(kind, value) and kind == variety.kind and value == variety.value
}

// How many components of one variety a section has.
pub spec fn tally(shape: [JunctionShape], variety: Variety) -> Int {
  shape.sum(junction => junction.arms.count(arm => leads_to(arm, variety)))
}

pub spec fn graph_tally(links: [CausalLink], variety: Variety) -> Int {
  links.count(
    causal => causal.link.target is :component(component) and model.is_of(component, variety)
  )
}
