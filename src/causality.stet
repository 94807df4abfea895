// A bond graph with a direction of cause on each link, and what follows from those directions.
import ./bond_graph { BondGraph, Junction, Link, Quantity, Target }
import ./directions
import ./model { Component, Element }

pub data CausalLink { link: Link, target_sets: Quantity }

// What's wrong at a junction: no link sets the quantity that it shares, or several do.
pub type Conflict = unset | contested

// An independent store integrates its input, and has a state of its own. A dependent store's energy
// follows from the other stores and the sources.
pub type Storage = independent | dependent

pub type CausalGraph {
  pub readonly junctions: List<Junction>,
  pub readonly links: List<CausalLink>,
  pub readonly conflicts: List<Conflict?>,  // One for each junction.
}
  claim @conflicts.size == @junctions.size
  claim every causal in @links { is_within(causal.link, @junctions.size) }

  // A junction is marked as a conflict unless exactly one link sets what it shares, and only then.
  claim every at, junction in @junctions {
    (@conflicts[at] is none) == (@links.count(link => gives(link, at, junction.shares)) == 1)
  }

  // A conflict is called unset just if no link sets it.
  claim every at, junction in @junctions {
    (@conflicts[at] == :unset) == (@links.count(link => gives(link, at, junction.shares)) == 0)
  }

  // A conflict is never hidden by turning a source, or a damper of 0, around.
  claim every causal in @links {
    directions.keeps_fixed_direction(causal.link, causal.target_sets)
  }

spec fn is_within(link: Link, junction_count: Int) -> Bool {
  link.junction < junction_count
    and if link.target is :junction(target) { target < junction_count } else { true }
}

// Whether a link is on this junction, and its far end sets this quantity.
spec fn gives(causal: CausalLink, junction: Int, quantity: Quantity) -> Bool {
  if causal.target_sets == quantity {
    causal.link.junction == junction
  } else {
    causal.link.target is :junction(target) and target == junction
  }
}

pub fn assign(graph: BondGraph) -> CausalGraph {
  claim result.junctions == graph.junctions
  claim identical(result.links.map(causal => causal.link), graph.links)

  chosen = directions.choose(graph)
  links = List.filled_by(graph.links.size, at => CausalLink {
    link: graph.links[at],
    target_sets: chosen[at],
  })

  with_conflicts(graph.junctions, links)
}

fn with_conflicts(take junctions: List<Junction>, take links: List<CausalLink>) -> CausalGraph {
  proved require every causal in links {
    directions.keeps_fixed_direction(causal.link, causal.target_sets)
  }

  conflicts = setter_counts(junctions, links).map(count => conflict_of(count))
  CausalGraph { junctions, links, conflicts }
}

// Whether `moved` is the same link in the same direction, once the junctions are in this order.
spec fn is_moved(moved: CausalLink, original: CausalLink, order: [Size]) -> Bool {
  moved.target_sets == original.target_sets
    and order.get(moved.link.junction) == original.link.junction
    and match (moved.link.target, original.link.target) {
      (:junction(one), :junction(other)) => order.get(one) == other
      (:component(one), :component(other)) => identical(one, other)
      else => false
    }
}

// The same graph, with its junctions in this order, and each in the section that's given for it.
pub fn CausalGraph.rearranged(
  self,
  order: [Size],
  sections: [Size],
  first_offshore: Size,
) -> CausalGraph {
  proved require order.size == @junctions.size and every at in 0..order.size { order.has(at) }
  claim result.junctions.size == @junctions.size and result.links.size == @links.size
  claim every at, junction in result.junctions { junction.shares == @junctions[order[at]].shares }
  claim every at, moved in result.links { is_moved(moved, @links[at], order) }

  var positions = List<Size>.filled(order.size, 0)
  for at, old_at in order {
    invariant every done in order[..at] { done < order.size and order.get(positions[done]) == done }

    positions[old_at] = at
  }

  links = @links.map(causal => {
    target: Target = match causal.link.target {
      :junction(far) => :junction(positions[far])
      :component(component) => :component(component)
    }

    CausalLink { ..causal, link: Link { junction: positions[causal.link.junction], target } }
  })

  junctions = order.map(at => Junction {
    ..@junctions[at],
    section: sections[at],
    is_offshore: sections[at] >= first_offshore,
  })

  with_conflicts(junctions, links)
}

fn setter_counts(junctions: [Junction], links: [CausalLink]) -> List<Int> {
  claim result.size == junctions.size
  claim every causal in links { is_within(causal.link, junctions.size) }
  claim every at, junction in junctions {
    result[at] == links.count(link => gives(link, at, junction.shares))
  }

  var counts = List.filled(junctions.size, 0)
  for causal in links {
    near = causal.link.junction
    if causal.target_sets == junctions[near].shares { counts[near] += 1 }
    if causal.link.target is :junction(far) and causal.target_sets != junctions[far].shares {
      counts[far] += 1
    }
  }

  counts
}

table conflict_of(setter_count: Int) -> Conflict? {
  0    => :unset
  1    => none
  else => :contested
}

pub table storage(element: Element, sets: Quantity) -> Storage? {
  :inertia    | :speed => :independent
  :inertia    | :force => :dependent
  :compliance | :force => :independent
  :compliance | :speed => :dependent
  _           | _      => none
}

// A mass is an independent store if it sets its speed, and a spring is if it sets its force.
spec fn is_store(causal: CausalLink, wanted: Storage) -> Bool {
  :component(component) = causal.link.target else return false
  is_independent = (component.kind == :mass) == (causal.target_sets == :speed)
  component.kind is :mass | :spring and is_independent == (wanted == :independent)
}

pub fn CausalGraph.stores(self, wanted: Storage) -> List<Component> {
  claim result.size == @links.count(causal => is_store(causal, wanted))

  @links.filter_map(causal => {
    :component(component) = causal.link.target else return none
    if storage(component.kind.element, causal.target_sets) == wanted {
      some(component)
    } else {
      none
    }
  })
}

pub fn CausalGraph.conflict_count(self) -> Int {
  @conflicts.count(conflict => conflict is not none)
}
