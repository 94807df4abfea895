// Decides where everything goes in the picture.
//
// The backbone runs from left to right along y = 0, and y grows downward. Each junction on it has a
// column to itself. Half of its components are above it, and the rest below. Under those is the
// channel, then a row of the junctions that branch off the backbone, and then their components.
// An offshore sea is in that row too, just before the first panel that's linked to it.
import ./fitting
import ./lanes { Lanes }
import ./link_labels { LinkLabel }
import ./panels { Panel }
import ./placement { PlacedJunction }
import ./rim
import ./seating { Seating }
import ./sections { Section }

// `junctions` has a list for each section of each panel in turn. `panel_spans` has the left and
// right edges of each panel. `top` and `bottom` are the y of the highest and the lowest row.
pub data Layout {
  junctions: List<List<PlacedJunction>>,
  lanes: Lanes,
  link_labels: List<LinkLabel>,
  panel_spans: List<(Int, Int)>,
  width: Int,
  top: Int,
  bottom: Int,
}

const panel_gap = 16
const branch_approach = 30  // The vertical end of a link to a branch, at its shortest.

pub fn arrange(panels: [Panel]) -> Layout {
  seating = Seating(panels)
  var row = place_in_row(panels, seating)
  lanes = Lanes(take seating.channel, row.junctions, panels.any(panel => panel.has_labeled_links()))
  lower_branches(edit row.junctions, lanes)
  (top, bottom) = top_and_bottom(row.junctions, lanes)
  var labels = List<LinkLabel>()
  for at, (left, _) in row.panel_spans {
    labels += link_labels.of(panels[at], left, row.junctions, lanes)
  }

  Row { junctions, panel_spans, width } = take row
  Layout { junctions, lanes, link_labels: labels, panel_spans, width, top, bottom }
}

// The panels side by side. The branches are still at y = 0, since their depth depends on the lanes.
type Row { junctions: List<List<PlacedJunction>>, panel_spans: List<(Int, Int)>, width: Int }

fn place_in_row(panels: [Panel], seating: Seating) -> Row {
  var junctions = List.filled(seating.seats.size, List<PlacedJunction>())
  var panel_spans = List.filled(panels.size, (0, 0)), edge = 0, gap = 0
  for at in seating.order {
    panel = panels[at]
    edge += gap + link_labels.room(panel)
    left = edge
    for offset, section in panel.sections {
      index = panel.first + offset
      junctions[index] = place_section(section, index, seating, edit edge)
    }

    panel_spans[at] = (left, edge)

    // A sea keeps close to the panel that it comes before.
    gap = if panel.is_offshore() { 0 } else { panel_gap }
  }

  Row { junctions, panel_spans, width: edge }
}

// Places the junctions of the section at `index` from `edge` on, and moves that past them.
fn place_section(
  section: Section,
  index: Size,
  seating: Seating,
  edit edge: Int,
) -> List<PlacedJunction> {
  var placed = List<PlacedJunction?>.filled(section.shape.size, none)
  for column in seating.columns[index] {
    (members, extent) = fitting.fit(section, column, seating.seats[index], seating.channel)
    for at, junction in column.junctions() {
      placed[junction] = members[at].shifted(edge + extent.left)
    }

    edge += extent.left + extent.right
  }

  placed.map(junction => junction else panic("a section's junctions are all connected"))
}

// Puts all of the branches in one row, far enough down that the largest is clear of the channel.
fn lower_branches(edit junctions: List<List<PlacedJunction>>, lanes: Lanes) {
  var largest = 0
  for section in junctions {
    for junction in section {
      if junction.seat.branch is not none { largest = max(largest, junction.radius) }
    }
  }

  y = lanes.lower_edge + branch_approach + rim.link_gap + largest
  for edit section in junctions {
    for edit junction in section {
      if junction.seat.branch is not none { junction.spot.y = y }
    }
  }
}

// The y of the highest row and of the lowest, which may be a lane.
fn top_and_bottom(junctions: [List<PlacedJunction>], lanes: Lanes) -> (Int, Int) {
  var top = 0, bottom = if lanes.is_empty() { 0 } else { lanes.lower_edge }
  for section in junctions {
    for junction in section {
      growth = junction.radius - rim.min_radius
      top = min(top, junction.spot.y - growth)
      bottom = max(bottom, junction.spot.y + growth)
      for tile in junction.tiles() {
        top = min(top, tile.y)
        bottom = max(bottom, tile.y)
      }
    }
  }

  (top, bottom)
}
