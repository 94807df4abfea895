// Puts a bridge's points in order along its backbone, and divides them into sections.
import ./model { Model }

// Returns the points of each section. A section is a mass, followed by the joints that can be
// reached from it without passing another mass, unless an earlier section has them. The masses keep
// the model's order. Joints that no mass reaches make up sections of their own, at the end.
pub fn sections(bridge: Model) -> List<List<Size>> {
  // Each point is in exactly one section.
  claim every point: Size {
    result.flat_map(points => points).count_of(point) == Int(point < bridge.points.size)
  }

  neighbors = neighbors_of_points(bridge)
  starts = List
    .filled_by(bridge.points.size, point => Size(point))
    .sorted_by(point => not bridge.points[point].has_mass)
  var found = List<List<Size>>(), is_placed = List.filled(bridge.points.size, false)
  prove every point in 0..bridge.points.size { starts.has(point) }
  for at, start in starts {
    invariant every done in starts[..at] { is_placed[done] }
    invariant every point: Size {
      found.flat_map(points => points).count_of(point) == Int(is_placed.get(point) == true)
    }

    if is_placed[start] { continue }

    // The search is depth first, so that the joints of a chain stay together and in order.
    var section = List<Size>(), pending: List<Size> = [start]
    while pending.pop() is some(point) {
      invariant every done in starts[..at] { is_placed[done] }
      invariant is_placed[start] or pending == [start]
      invariant every each: Size {
        found.flat_map(points => points).count_of(each) + section.count_of(each)
          == Int(is_placed.get(each) == true)
      }

      if is_placed[point] { continue }
      is_placed[point] = true
      section.push(point)
      for next in reverse neighbors[point] {
        if not bridge.points[next].has_mass { pending.push(next) }
      }
    }

    found.push(section)
  }

  found
}

fn neighbors_of_points(bridge: Model) -> List<List<Size>> {
  var neighbors = List.filled(bridge.points.size, List<Size>())
  for component in bridge.components {
    other = component.other else continue
    neighbors[component.point].push(other)
    neighbors[other].push(component.point)
  }

  neighbors
}
