// Works out which end of each link sets the force. The other end sets the speed.
import graph { UnionFind }
import ./bond_graph { BondGraph, Link, Quantity }
import ./model { Component, Kind }

// Some components have a fixed direction. A wave sets the force, and a motion or a strut sets the
// speed. A damper of 0 isn't a source, but it sets the force too, since that says nothing of its
// speed.
pub spec fn keeps_fixed_direction(link: Link, target_sets: Quantity) -> Bool {
  :component(component) = link.target else return true
  match component.kind {
    :wave => target_sets == :force
    :motion | :strut => target_sets == :speed
    :damper if component.value == 0.0 => target_sets == :force
    :mass | :spring | :damper => true
  }
}

// For each link, returns the quantity that its target sets.
pub fn choose(bonds: BondGraph) -> List<Quantity> {
  claim result.size == bonds.links.size
  claim every at, link in bonds.links { keeps_fixed_direction(link, result[at]) }

  var target_sets = component_directions(bonds.links)
  propagate(bonds, edit target_sets)

  // So far every junction is satisfied, but a fixed direction may have been turned around to manage
  // it. That's turned back, which leaves a conflict at its junction and no other.
  List.filled_by(bonds.links.size, at => {
    fixed_direction(bonds.links[at])
      else target_sets[at]
      else panic("a spanning tree settles every link")
  })
}

// What a source or a damper of 0 always sets. It's none for any other link.
fn fixed_direction(link: Link) -> Quantity? {
  :component(component) = link.target else return none
  if component.is_turned_off() { return :force }
  match component.kind.element {
    :force_source => :force
    :speed_source => :speed
    :inertia | :compliance | :resistance => none
  }
}

// The order in which components get the chance to set a speed: those that must, the stores that
// are independent if they do, those that don't mind, and then the same in reverse for a force.
// Dampers of 0 come last, so that the rest get the directions that they'd have without them.
table turn(kind: Kind, is_turned_off: Bool) -> Int {
  :motion | _     => 0
  :strut  | _     => 1
  :mass   | _     => 2
  :damper | false => 3
  :spring | _     => 4
  :wave   | _     => 5
  :damper | true  => 6
}

// A component sets the speed between its ends, unless earlier ones have already fixed that speed.
// Those that do make a spanning tree of the bridge. Choosing one store at a time and propagating,
// as is done by hand, would miss dependencies that run around a loop of junctions.
fn component_directions(links: [Link]) -> List<Quantity?> {
  var components = List<(Size, Component)>()
  for at, link in links {
    if link.target is :component(component) { components.push((at, component)) }
  }

  components.sort_by_int(((_, component)) => turn(component.kind, component.is_turned_off()))
  var target_sets = List<Quantity?>.filled(links.size, none), fixed = UnionFind.new()
  for (at, component) in components {
    (one, other) = component.nodes()
    target_sets[at] = if fixed.union(one, other) { :speed } else { :force }
  }

  target_sets
}

// Directs the links between junctions, by the rule that one link sets what a junction shares.
fn propagate(bonds: BondGraph, edit target_sets: List<Quantity?>) {
  links_at = bonds.links_by_junction()
  var open_counts = links_at.map(links => links.size)
  var is_set = List.filled(bonds.junctions.size, false), newly_directed = List<Size>()
  for at, quantity in target_sets {
    if quantity is not none { newly_directed.push(at) }
  }

  while newly_directed.pop() is some(directed) {
    link = bonds.links[directed]
    for junction in link.junctions() {
      open_counts[junction] -= 1
      if is_set[junction] { continue }
      shared = bonds.junctions[junction].shares
      is_set[junction] = target_sets[directed] == to_give(link, junction, shared)
      if not is_set[junction] and open_counts[junction] != 1 { continue }

      // Either this link sets the junction and no other may, or just one link is left to do it.
      needed = if is_set[junction] { shared.opposite() } else { shared }
      for other in links_at[junction] {
        if target_sets[other] is not none { continue }
        target_sets[other] = to_give(bonds.links[other], junction, needed)
        newly_directed.push(other)
      }
    }
  }
}

// What a link's target has to set, for the link to give `quantity` to the junction at either end.
fn to_give(link: Link, junction: Size, quantity: Quantity) -> Quantity {
  if link.junction == junction { quantity } else { quantity.opposite() }
}
