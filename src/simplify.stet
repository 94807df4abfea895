// Makes a bond graph smaller without changing how it behaves. Both of its rules shrink a link to
// nothing, so that the junction at one end is absorbed by the one at the other:
// - A junction that only passes power from one link to another is absorbed by a neighbor.
// - Two neighbors that share the same quantity become one.
import ./bond_graph { BondGraph, Junction, Link, components }

pub fn simplified(take graph: BondGraph) -> BondGraph {
  // No component is removed, added or changed.
  claim identical(components(result.links), components((old graph).links))

  loop {
    absorbers = choose_absorbers(graph)
    if absorbers.all(absorber => absorber is none) { return graph }
    graph = absorb(graph, absorbers)
  }
}

// For each junction, returns the neighbor that absorbs it in this round, if any. A junction that
// absorbs another isn't itself absorbed until a later round, since its links are about to change.
fn choose_absorbers(graph: BondGraph) -> List<Size?> {
  is_redundant = redundant_junctions(graph)
  var absorbers = List<Size?>.filled(graph.junctions.size, none)
  var has_grown = List.filled(graph.junctions.size, false)
  for link in graph.links {
    :junction(target) = link.target else continue
    earlier = min(link.junction, target)
    later = max(link.junction, target)
    are_alike = graph.junctions[earlier].shares == graph.junctions[later].shares
    (keeper, absorbed) = if are_alike or is_redundant[later] {
      (earlier, later)
    } else if is_redundant[earlier] {
      (later, earlier)
    } else {
      continue
    }

    if absorbers[keeper] is none and absorbers[absorbed] is none and not has_grown[absorbed] {
      absorbers[absorbed] = keeper
      has_grown[keeper] = true
    }
  }

  absorbers
}

// A junction is redundant if it has one link in and one out. With two in or two out it reverses a
// sign, so it stays. So does a mass's own junction, which marks its place on the backbone.
fn redundant_junctions(graph: BondGraph) -> List<Bool> {
  var inward = List.filled(graph.junctions.size, 0), outward = List.filled(graph.junctions.size, 0)
  for link in graph.links {
    if link.target.supplies_power() {
      inward[link.junction] += 1
    } else {
      outward[link.junction] += 1
    }

    if link.target is :junction(target) { inward[target] += 1 }
  }

  List.filled_by(graph.junctions.size, at => {
    inward[at] == 1 and outward[at] == 1 and not graph.junctions[at].holds_mass
  })
}

fn absorb(graph: BondGraph, absorbers: [Size?]) -> BondGraph {
  claim identical(components(result.links), components(graph.links))

  var junctions = List<Junction>(), new_position = List<Size>()
  for at, junction in graph.junctions {
    new_position.push(junctions.size)
    if absorbers[at] is none { junctions.push(junction) }
  }

  var links = List<Link>()
  for at, link in graph.links {
    invariant identical(components(links), components(graph.links[..at]))

    junction = new_position[absorbers[link.junction] else link.junction]
    match link.target {
      :component(_) => links.push(Link { ..link, junction })
      :junction(old_target) => {
        target = new_position[absorbers[old_target] else old_target]
        if target != junction { links.push(Link { junction, target: :junction(target) }) }
      }
    }
  }

  BondGraph { junctions, links }
}
