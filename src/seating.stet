// Puts the picture's panels and junctions in order from left to right, before anything is measured.
import ./channel { Channel, Seat }
import ./columns { Column }
import ./panels { Panel }

// `order` has the panels' positions, from left to right. `columns` and `seats` have a list for each
// section of each panel in turn, and `seats` has an item there for each junction.
pub data Seating {
  order: List<Size>,
  columns: List<List<Column>>,
  seats: List<List<Seat>>,
  channel: Channel,
}

pub fn Seating.new(panels: [Panel]) -> Seating {
  order = left_to_right(panels)
  all_columns = panels.flat_map(panel => panel.sections.map(section => columns.of(section)))
  var seats = List.filled(all_columns.size, List<Seat>()), next = NextSeat {}
  for at in order {
    first = panels[at].first
    for index in first..first + panels[at].sections.size {
      seats[index] = next.take_for(all_columns[index])
    }
  }

  Seating { order, columns: all_columns, channel: Channel(links_between(panels, seats)), seats }
}

// The panels on the backbone keep their order, and each offshore sea comes just before the first of
// them that's linked to it.
fn left_to_right(panels: [Panel]) -> List<Size> {
  var waiting_seas = Map<Size, Size>(), order = List<Size>()
  for at, panel in panels {
    if panel.is_offshore() { waiting_seas[panel.first] = at }
  }

  for at, panel in panels {
    if panel.is_offshore() { continue }
    for link in panel.sections.flat_map(section => section.sea_links()) {
      if waiting_seas.swap_remove(link.sea) is some(sea) { order.push(sea) }
    }

    order.push(at)
  }

  order
}

// How far the seating has got. Only the backbone's columns have numbers, so the seas that come
// before one share its number, and `offshore_count` says how many of their junctions are seated.
type NextSeat { column: Size = 0, offshore_count: Size = 0 }

// The seats of the next section's junctions.
fn NextSeat.take_for(edit self, section: [Column]) -> List<Seat> {
  var seated = List<(Size, Seat)>()
  for column in section {
    is_offshore = column.root is none
    first_branch = if is_offshore { @offshore_count } else { 0 }
    for at, branch in column.branches {
      seated.push((branch, Seat { column: @column, branch: first_branch + at, is_offshore }))
    }

    if column.root is some(root) {
      seated.push((root, Seat { column: @column, branch: none }))
      self = NextSeat { column: @column + 1 }
    } else {
      @offshore_count += column.branches.size
    }
  }

  seated.sorted_by(((junction, _)) => junction).map(((_, seat)) => seat)
}

fn links_between(panels: [Panel], seats: [List<Seat>]) -> List<(Seat, Seat)> {
  var links = List<(Seat, Seat)>()
  for panel in panels {
    for offset, section in panel.sections {
      at = panel.first + offset
      for index, junction in section.shape {
        for arm in junction.arms {
          (far_section, far) = arm.onward_from(at, index) else continue
          links.push((seats[at][index], seats[far_section][far]))
        }
      }
    }
  }

  links
}
