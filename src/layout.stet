// Decides where everything goes in the picture.
//
// The backbone runs from left to right along y = 0, and y grows downward. Each junction on it has a
// column to itself. Half of its components are above it. The rest are in a row below, beside the
// junctions that branch off it, whose own components are lower still.
import graph
import unicode
import ./labels
import ./panels { Panel }
import ./sections { Section }

pub data Spot { x: Int, y: Int }

pub data PlacedJunction {
  spot: Spot,
  components: List<Spot>,  // In the order of the junction's arms.
  column: Size,  // Counted along the whole backbone.
  branch: Size?,  // Its position among its column's branches, or none if it's on the backbone.
}

// `junctions` has a list for each section of each panel in turn. `panel_spans` has each panel's
// left and right edges. `top` and `bottom` are the y of the highest and the lowest row.
pub data Layout {
  junctions: List<List<PlacedJunction>>,
  panel_spans: List<(Int, Int)>,
  width: Int,
  top: Int,
  bottom: Int,
}

pub const row_gap = 108
pub const character_width = 7  // A generous average, for a label's font.
const min_junction_width = 112
const min_component_width = 68
const panel_gap = 16

// A junction on the backbone, and those that branch off it, by their positions in a section.
type Column { root: Size, branches: List<Size> }

// The next column's number and left edge.
type Cursor { column: Size = 0, x: Int = 0 }

pub fn arrange(panels: [Panel]) -> Layout {
  var junctions = List<List<PlacedJunction>>(), panel_spans = List<(Int, Int)>()
  var next = Cursor {}
  for at, panel in panels {
    if at > 0 { next.x += panel_gap }
    left = next.x
    for section in panel.sections { junctions.push(place_section(section, edit next)) }
    panel_spans.push((left, next.x))
  }

  var top = 0, bottom = 0
  for section in junctions {
    for spot in section.flat_map(junction => junction.spots()) {
      top = min(top, spot.y)
      bottom = max(bottom, spot.y)
    }
  }

  Layout { junctions, panel_spans, width: next.x, top, bottom }
}

// The places of a junction and of its components.
pub fn PlacedJunction.spots(self) -> List<Spot> { @components + [@spot] }

// Whether a straight line between two junctions is clear of all the others.
pub fn PlacedJunction.is_beside(self, other: PlacedJunction) -> Bool {
  match (@branch, other.branch) {
    (none, none) => (@column - other.column).abs() == 1
    (some(one), some(another)) => @column == other.column and (one - another).abs() == 1
    else => @column == other.column
  }
}

fn place_section(section: Section, edit next: Cursor) -> List<PlacedJunction> {
  var placed = List<PlacedJunction?>.filled(section.shape.size, none)
  for column in columns(section) { place_column(section, column, edit next, edit placed) }
  placed.map(junction => junction else panic("a section's junctions are all connected"))
}

fn place_column(
  section: Section,
  column: Column,
  edit next: Cursor,
  edit placed: List<PlacedJunction?>,
) {
  own = component_widths(section, column.root)
  upper = own[..own.size.ceil_div(2)]
  lower_count = own.size - upper.size
  var lower = copy own[upper.size..]
  for branch in column.branches {
    lower.push(max(component_widths(section, branch).sum(), min_junction_width))
  }

  width = max(max(upper.sum(), lower.sum()), min_junction_width)
  root = Spot { x: next.x + width / 2, y: 0 }
  lower_spots = fan(root, lower, :down)
  var own_spots = fan(root, upper, :up)
  own_spots.extend(lower_spots[..lower_count])
  placed[column.root] = PlacedJunction {
    spot: root,
    components: own_spots,
    column: next.column,
    branch: none,
  }

  for at, branch in column.branches {
    spot = lower_spots[lower_count + at]
    placed[branch] = PlacedJunction {
      spot,
      components: fan(spot, component_widths(section, branch), :down),
      column: next.column,
      branch: at,
    }
  }

  next = Cursor { column: next.column + 1, x: next.x + width }
}

type Side = up | down

// Centers a row of items above or below a junction. A wide row stands further off, so that the
// links to its ends don't graze the items between.
fn fan(from: Spot, widths: [Int], side: Side) -> List<Spot> {
  total = widths.sum()
  distance = max(row_gap, total / 4)
  y = if side == :up { from.y - distance } else { from.y + distance }
  var spots = List<Spot>(), x = from.x - total / 2
  for width in widths {
    spots.push(Spot { x: x + width / 2, y })
    x += width
  }

  spots
}

fn component_widths(section: Section, junction: Size) -> List<Int> {
  var widths = List<Int>()
  for at, arm in section.shape[junction].arms {
    :component(kind, value) = arm.far_end else continue
    var width = min_component_width
    for line in labels.caption(section.names[junction].arms[at], kind, value) {
      width = max(width, (unicode.display_width(line) + 1) * character_width)
    }

    widths.push(width)
  }

  widths
}

fn columns(section: Section) -> List<Column> {
  roots = backbone_path(section)
  var is_placed = List.filled(section.shape.size, false)
  for root in roots { is_placed[root] = true }

  roots.map(root => {
    var branches = List<Size>(), pending = neighbors(section, root).reversed()
    while pending.pop() is some(junction) {
      if is_placed[junction] { continue }
      is_placed[junction] = true
      branches.push(junction)
      pending.append(neighbors(section, junction).reversed())
    }

    Column { root, branches }
  })
}

// The shortest path from a section's first junction to one that leads to the nearest later section.
fn backbone_path(section: Section) -> List<Size> {
  onward = section.shape.map(junction => junction.arms.filter_map(arm => {
    if arm.far_end is :junction(distance, _) and distance > 0 { some(distance) } else { none }
  }))

  nearest = onward.flat_map(distances => distances).min() else return [0]
  links = graph.Graph.filled_by(section.shape.size, (edges, junction) => {
    for neighbor in neighbors(section, junction) { edges.add(neighbor) }
  })

  path = links.shortest_path(0, junction => onward[junction].has(nearest))
    else panic("a section's junctions are all connected")
  path.map(junction => Size(junction))
}

fn neighbors(section: Section, junction: Size) -> List<Size> {
  section.shape[junction].arms.filter_map(arm => if arm.far_end is :junction(0, far) {
    some(far)
  } else {
    none
  })
}
