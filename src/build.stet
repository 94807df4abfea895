// Builds a bridge's bond graph, with no attempt to keep it small.
//
// Each point gets a 1-junction for its speed. The ground needs none, since no power passes at zero
// speed. Each pair of connected points gets a 0-junction, which takes the difference of their
// speeds, and a 1-junction, which gives that difference to all the components between them.
import ./backbone
import ./bond_graph { BondGraph, Junction, Link }
import ./model { Component, Model }

// All the components between a point and a later one, or between a point and the ground.
type Connection { point: Size, other: Size?, components: List<Component> }

pub fn from_model(bridge: Model) -> BondGraph {
  sections = backbone.sections(bridge)
  connections = connections_of_points(bridge, sections.flat_map(points => points))
  var junctions = List<Junction>(), placed = List<(Connection, Size)>()
  var junction_of_point = List<Size>.filled(bridge.points.size, 0)
  for section, points in sections {
    for point in points {
      name = bridge.points[point].name
      junction_of_point[point] = junctions.size
      junctions.push(Junction {
        shares: :speed,
        name,
        section,
        holds_mass: bridge.points[point].has_mass,
      })

      for connection in connections[point] {
        pair: Text = if connection.other is some(other) {
          "{name}–{bridge.points[other].name}"
        } else {
          name
        }

        placed.push((connection, junctions.size))
        junctions.push(Junction { shares: :force, name: pair, section })
        junctions.push(Junction { shares: :speed, name: pair, section })
      }
    }
  }

  is_driven = driven_joints(bridge)
  var links = List<Link>()
  for (connection, difference) in placed {
    // Power is counted along the backbone, except that it always leaves a driven joint, so that it
    // passes straight through as many junctions as it can, and those can be simplified away.
    var from = connection.point, to = connection.other
    if connection.other is some(other) and is_driven[other] and not is_driven[from] {
      from = other
      to = connection.point
    }

    relative_speed = difference + 1
    links.push(Link { junction: junction_of_point[from], target: :junction(difference) })
    links.push(Link { junction: difference, target: :junction(relative_speed) })
    if to is some(point) {
      links.push(Link { junction: difference, target: :junction(junction_of_point[point]) })
    }

    for component in connection.components {
      links.push(Link { junction: relative_speed, target: :component(component) })
    }
  }

  BondGraph { junctions, links }
}

// Gives each connection to whichever of its ends comes first in `order`. The connections and their
// components are sorted, so that sections come out alike however their lines were ordered.
fn connections_of_points(bridge: Model, order: [Size]) -> List<List<Connection>> {
  var position = List<Size>.filled(order.size, 0)
  for at, point in order { position[point] = at }

  by_ends = bridge.components.group_by(component => {
    one = position[component.point]

    // The ground is last.
    other = if component.other is some(point) { position[point] } else { order.size }
    (min(one, other), max(one, other))
  })

  var connections = List.filled(bridge.points.size, List<Connection>())
  for entry in by_ends.entry_list().sorted_by(each => each.key) {
    (first, second) = entry.key
    point = order[first]
    components = entry.value.sorted_by(component => (Int(component.kind), component.value else 0.0))
    connections[point].push(Connection { point, other: order.get(second), components })
  }

  connections
}

// For each point, whether it's a joint that a wave or a motion acts on.
fn driven_joints(bridge: Model) -> List<Bool> {
  var is_driven = List.filled(bridge.points.size, false)
  for component in bridge.components {
    if component.kind.supplies_power and not bridge.points[component.point].has_mass {
      is_driven[component.point] = true
    }
  }

  is_driven
}
