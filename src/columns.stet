// Divides a section's junctions into columns. Those on its way to the next pontoon are on the
// backbone, with a column each, and the rest branch off them.
import graph
import ./sections { Section }

// A junction on the backbone, and those that branch off it, by their positions in a section. An
// offshore sea has nothing on the backbone, so it's one column of branches with no root.
pub data Column { root: Size?, branches: List<Size> }

// The root, if there is one, and then the branches.
pub fn Column.junctions(self) -> List<Size> {
  if @root is some(root) { [root] + @branches } else { @branches }
}

// The columns from left to right.
pub fn of(section: Section) -> List<Column> {
  if section.is_offshore {
    return [Column { root: none, branches: List.filled_by(section.shape.size, at => Size(at)) }]
  }

  roots = backbone_path(section)
  var is_placed = List.filled(section.shape.size, false)
  for root in roots { is_placed[root] = true }

  roots.map(root => {
    var branches = List<Size>(), pending = neighbors(section, root).reversed()
    while pending.pop() is some(junction) {
      if is_placed[junction] { continue }
      is_placed[junction] = true
      branches.push(junction)
      pending.append(neighbors(section, junction).reversed())
    }

    Column { root, branches }
  })
}

// The shortest path from a section's first junction to one that leads to the nearest later pontoon.
fn backbone_path(section: Section) -> List<Size> {
  onward = section.shape.map(junction => junction.arms.filter_map(arm => {
    if arm.far_end is :junction(distance, 0) and distance > 0 { some(distance) } else { none }
  }))

  nearest = onward.flat_map(distances => distances).min() else return [0]
  links = graph.Graph.filled_by(section.shape.size, (edges, junction) => {
    for neighbor in neighbors(section, junction) { edges.add(neighbor) }
  })

  path = links.shortest_path(0, junction => onward[junction].has(nearest))
    else panic("a section's junctions are all connected")
  path.map(junction => Size(junction))
}

fn neighbors(section: Section, junction: Size) -> List<Size> {
  section.shape[junction].arms.filter_map(arm => if arm.far_end is :junction(0, far) {
    some(far)
  } else {
    none
  })
}
