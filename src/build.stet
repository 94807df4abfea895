// Builds a bridge's bond graph, with no attempt to keep it small.
//
// Each point gets a 1-junction for its speed. The ground needs none, since no power passes at zero
// speed. Each pair of connected points gets a 0-junction, which takes the difference of their
// speeds, and a 1-junction, which gives that difference to all the components between them.
part proofs/build

import ./backbone
import ./bond_graph { BondGraph, Junction, Link }
import ./model { Component, Model }

// All the components between a point and a later one, or between a point and the ground.
type Connection { point: Size, other: Size?, components: List<Component> }

// A connection, and the position of its 0-junction.
type Placed { connection: Connection, difference: Size }

pub fn from_model(bridge: Model) -> BondGraph {
  // The graph has each of the bridge's components once, unchanged, and no others.
  claim is_permutation(bond_graph.components(result.links), bridge.components)

  sections = backbone.sections(bridge)
  order = sections.flat_map(points => points)
  connections = connections_of_points(bridge, order)
  var junctions = List<Junction>(), placed = List<Placed>()
  var junction_of_point = List<Size>.filled(bridge.points.size, 0)
  for section, points in sections {
    invariant every each: Component {
      held_by_placed(placed, each)
        == held_at(connections, sections[..section].flat_map(all => all), each)
    }

    spec earlier = placed
    for at, point in points {
      invariant every each: Component {
        held_by_placed(placed, each)
          == held_by_placed(earlier, each) + held_at(connections, points[..at], each)
      }

      name = bridge.points[point].name
      junction_of_point[point] = junctions.size
      junctions.push(Junction {
        shares: :speed,
        name,
        section,
        holds_mass: bridge.points[point].has_mass,
      })

      spec before_point = placed
      for done, connection in connections[point] {
        invariant every each: Component {
          held_by_placed(placed, each)
            == held_by_placed(before_point, each) + held(connections[point][..done], each)
        }

        pair: Text = if connection.other is some(other) {
          "{name}–{bridge.points[other].name}"
        } else {
          name
        }

        placed.push(Placed { connection, difference: junctions.size })
        junctions.push(Junction { shares: :force, name: pair, section })
        junctions.push(Junction { shares: :speed, name: pair, section })
      }
    }
  }

  prove every each: Component {
    held_by_placed(placed, each) == bridge.components.count_of(each)
  } by {
    every_point_once(connections, order, each)
  }

  BondGraph { junctions, links: links_of(placed, junction_of_point, driven_joints(bridge)) }
}

fn links_of(placed: [Placed], junction_of_point: [Size], is_driven: [Bool]) -> List<Link> {
  claim every each: Component {
    bond_graph.components(result).count_of(each) == held_by_placed(placed, each)
  }

  var links = List<Link>()
  for Placed { connection, difference } in placed {
    spec earlier = bond_graph.components(links)

    // Power is counted along the backbone, except that it always leaves a driven joint, so that it
    // passes straight through as many junctions as it can, and those can be simplified away.
    var from = connection.point, to = connection.other
    if connection.other is some(other) and is_driven[other] and not is_driven[from] {
      from = other
      to = connection.point
    }

    relative_speed = difference + 1
    links.push(Link { junction: junction_of_point[from], target: :junction(difference) })
    links.push(Link { junction: difference, target: :junction(relative_speed) })
    if to is some(point) {
      links.push(Link { junction: difference, target: :junction(junction_of_point[point]) })
    }

    for done, component in connection.components {
      invariant identical(bond_graph.components(links), earlier + connection.components[..done])

      links.push(Link { junction: relative_speed, target: :component(component) })
    }
  }

  links
}

// Gives each connection to whichever of its ends comes first in `order`. The connections and their
// components are sorted, so that the order of the lines matters only by way of `order`.
fn connections_of_points(bridge: Model, order: [Size]) -> List<List<Connection>> {
  claim result.size == bridge.points.size
  claim every each: Component {
    result.sum(connections => held(connections, each)) == bridge.components.count_of(each)
  }

  var position = List<Size>.filled(order.size, 0)
  for at, point in order { position[point] = at }

  by_ends = bridge.components.group_by(component => ends(component, position))
  prove every each: Component {
    by_ends.entry_list().sum(entry => entry.value.count_of(each))
      == bridge.components.count_of(each)
  }

  var connections = List.filled(bridge.points.size, List<Connection>())
  entries = by_ends.entry_list().sorted_by(each => each.key)
  for at, entry in entries {
    invariant every each: Component {
      connections.sum(own => held(own, each))
        == entries[..at].sum(done => done.value.count_of(each))
    }

    (first, second) = entry.key
    point = order[first]
    components = entry.value.sorted_by(component => {
      (Int(component.kind), component.value else 0.0, component.is_turned_off())
    })

    connections[point].push(Connection { point, other: order.get(second), components })
  }

  connections
}

// The positions of a component's two ends, the earlier first. The ground is last.
fn ends(component: Component, position: [Size]) -> (Size, Size) {
  one = position[component.point]
  other = if component.other is some(point) { position[point] } else { position.size }
  (min(one, other), max(one, other))
}

// For each point, whether it's a joint that a wave or a motion acts on.
fn driven_joints(bridge: Model) -> List<Bool> {
  var is_driven = List.filled(bridge.points.size, false)
  for component in bridge.components {
    if component.kind.supplies_power and not bridge.points[component.point].has_mass {
      is_driven[component.point] = true
    }
  }

  is_driven
}
