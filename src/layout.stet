// Decides where everything goes in the picture.
//
// The backbone runs from left to right along y = 0, and y grows downward. Each junction on it has a
// column to itself. Half of its components are above it, and the rest below. Under those is the
// channel, then a row of the junctions that branch off the backbone, and then their components.
// An offshore sea is in that row too, just before the first panel that's linked to it.
import ./channel { Channel, Seat }
import ./columns { Column }
import ./fitting
import ./lanes { Lanes }
import ./link_labels { LinkLabel }
import ./panels { Panel }
import ./placement { PlacedJunction }
import ./rim
import ./sections { Section }

// `junctions` has a list for each section of each panel in turn. `panel_spans` has the left and
// right edges of each panel on the backbone. `top` and `bottom` are the y of the highest and the
// lowest row.
pub data Layout {
  junctions: List<List<PlacedJunction>>,
  lanes: Lanes,
  link_labels: List<LinkLabel>,
  panel_spans: List<(Int, Int)>,
  width: Int,
  top: Int,
  bottom: Int,
}

const panel_gap = 16
const branch_approach = 30  // The vertical end of a link to a branch, at its shortest.

pub fn arrange(panels: [Panel]) -> Layout {
  sections = panels.flat_map(panel => panel.sections)
  seas = seas_before(panels)
  sea_count = seas.sum(before => before.size)
  all_columns = sections[..sections.size - sea_count].map(section => columns.of(section))
  var seats = seat_all(all_columns)
  seat_seas(edit seats, sections, seas)
  planned = Channel(links_between(sections, seats))
  var junctions = List.filled(sections.size, List<PlacedJunction>())
  var panel_spans = List<(Int, Int)>(), width = 0, index = 0
  for at, panel in panels[..panels.size - sea_count] {
    if at > 0 { width += panel_gap }
    for sea in seas[index] {
      junctions[sea] = place_sea(sections[sea], seats[sea], planned, edit width)
    }

    width += link_labels.room(panel)
    left = width
    for section in panel.sections {
      junctions[index] =
        place_section(section, all_columns[index], seats[index], planned, edit width)
      index += 1
    }

    panel_spans.push((left, width))
  }

  lanes = Lanes(planned, junctions, panels.any(panel => panel.has_labeled_links()))
  lower_branches(edit junctions, lanes.lower_edge)
  var labeled = List<LinkLabel>()
  for at, (left, _) in panel_spans {
    labeled += link_labels.of(panels[at], left, junctions, lanes)
  }

  (top, bottom) = top_and_bottom(junctions, lanes)
  Layout { junctions, lanes, link_labels: labeled, panel_spans, width, top, bottom }
}

// The y of the highest row and of the lowest, which may be a lane.
fn top_and_bottom(junctions: [List<PlacedJunction>], lanes: Lanes) -> (Int, Int) {
  var top = 0, bottom = if lanes.is_empty() { 0 } else { lanes.lower_edge }
  for section in junctions {
    for junction in section {
      growth = junction.radius - rim.min_radius
      top = min(top, junction.spot.y - growth)
      bottom = max(bottom, junction.spot.y + growth)
      for tile in junction.tiles() {
        top = min(top, tile.y)
        bottom = max(bottom, tile.y)
      }
    }
  }

  (top, bottom)
}

// The seat of each junction of each section.
fn seat_all(all_columns: [List<Column>]) -> List<List<Seat>> {
  var seats = List<List<Seat>>(), number: Size = 0
  for section in all_columns {
    var seated = List<(Size, Seat)>()
    for column in section {
      seated.push((column.root, Seat { column: number, branch: none }))
      for at, branch in column.branches {
        seated.push((branch, Seat { column: number, branch: at }))
      }

      number += 1
    }

    seats.push(seated.sorted_by(((junction, _)) => junction).map(((_, seat)) => seat))
  }

  seats
}

// For each section, the offshore seas that are drawn just before it. Each is a panel by itself.
fn seas_before(panels: [Panel]) -> List<List<Size>> {
  var seas = List<List<Size>>(), seen = Set<Size>()
  for panel in panels {
    first = seas.size
    seas.grow_by(panel.sections.size, [])
    for section in panel.sections {
      for link in section.sea_links() {
        if seen.add(link.sea) { seas[first].push(link.sea) }
      }
    }
  }

  seas
}

// Adds the seats of the offshore seas, given those of all the sections before them.
fn seat_seas(edit seats: List<List<Seat>>, sections: [Section], seas: [List<Size>]) {
  seats.grow_to(sections.size, [])
  for at, before in seas {
    var taken: Size = 0
    for sea in before {
      column = seats[at][0].column
      count = sections[sea].shape.size
      seats[sea] =
        List.filled_by(count, each => Seat { column, branch: taken + each, is_offshore: true })
      taken += count
    }
  }
}

fn links_between(sections: [Section], seats: [List<Seat>]) -> List<(Seat, Seat)> {
  var links = List<(Seat, Seat)>()
  for at, section in sections {
    for index, junction in section.shape {
      for arm in junction.arms {
        (far_section, far) = arm.onward_from(at, index) else continue
        links.push((seats[at][index], seats[far_section][far]))
      }
    }
  }

  links
}

// Places a section's junctions from `edge` on, and moves that past them. The branches are left at
// y = 0, since their row's depth depends on the whole bridge.
fn place_section(
  section: Section,
  its_columns: [Column],
  seats: [Seat],
  planned: Channel,
  edit edge: Int,
) -> List<PlacedJunction> {
  var placed = List<PlacedJunction?>.filled(section.shape.size, none)
  for column in its_columns {
    branches = column.branches.map(
      at => fitting.fit_branch(fitting.component_slots(section, at), seats[at], planned)
    )
    root_slots = fitting.component_slots(section, column.root)
    (members, extent) = fitting.fit_column(root_slots, seats[column.root], branches, planned)
    for at, junction in [column.root] + column.branches {
      placed[junction] = members[at].shifted(edge + extent.left)
    }

    edge += extent.left + extent.right
  }

  placed.map(junction => junction else panic("a section's junctions are all connected"))
}

// The same, for an offshore sea, whose junctions are all in the branches' row.
fn place_sea(
  sea: Section,
  seats: [Seat],
  planned: Channel,
  edit edge: Int,
) -> List<PlacedJunction> {
  var placed = List<PlacedJunction>()
  for at, seat in seats {
    branch = fitting.fit_branch(fitting.component_slots(sea, at), seat, planned)
    placed.push(branch.junction.shifted(edge + branch.slot.extent.left))
    edge += branch.slot.extent.left + branch.slot.extent.right
  }

  placed
}

// Puts all of the branches in one row, far enough down that the largest is clear of the channel.
fn lower_branches(edit junctions: List<List<PlacedJunction>>, channel_end: Int) {
  var largest = 0
  for section in junctions {
    for junction in section {
      if junction.seat.branch is not none { largest = max(largest, junction.radius) }
    }
  }

  y = channel_end + branch_approach + rim.link_gap + largest
  for edit section in junctions {
    for edit junction in section {
      if junction.seat.branch is not none { junction.spot.y = y }
    }
  }
}
