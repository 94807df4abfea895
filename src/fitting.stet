// Fits together one column of the picture: a junction on the backbone, its branches, their
// components, and the ways from each junction into the channel.
import ./channel { Channel, Seat }
import ./columns { Column }
import ./fans { Extent, Slot }
import ./labels
import ./placement { PlacedJunction, Spoke, Spot }
import ./rim
import ./sections { Section }

const min_component_width = 68
const caption_font_size = 11
const caption_gap = 7
const junction_margin = 41  // On each side, for a hull and half of the link to a neighbor.

// Returns a column's junctions in its own order, and the room that they need on each side of x = 0.
// `seats` are those of the section's junctions.
pub fn fit(
  section: Section,
  column: Column,
  seats: [Seat],
  planned: Channel,
) -> (List<PlacedJunction>, Extent) {
  branches = column.branches.map(at => fit_branch(component_slots(section, at), seats[at], planned))
  root = column.root else return side_by_side(branches)
  fit_under_root(component_slots(section, root), seats[root], branches, planned)
}

// A branch, and its slot in the row below the backbone, from which its spot is measured.
type Branch { junction: PlacedJunction, slot: Slot }

// A branch's components are below it, and its links to the channel go straight up from their ports.
fn fit_branch(components: [Slot], seat: Seat, planned: Channel) -> Branch {
  partners = planned.partners_of(seat)
  radius = rim.radius_for(max(components.size, partners.size))
  var exits = Map<Seat, Spoke>()
  for at, port in rim.ports(radius, partners.size) {
    spot = Spot { x: port.across, y: -port.outward }
    exits[partners[at]] = Spoke { port: spot, end: spot }
  }

  below = fans.spread(components, radius, :down)
  extent = below.extent.union(own_extent(radius))
  root_exit = exits.get(Seat { ..seat, branch: none })
  arrival = root_exit?.port.x else 0
  Branch {
    junction: PlacedJunction {
      spot: Spot { x: -arrival, y: 0 },
      radius,
      seat,
      components: below.spokes,
      exits,
    },
    slot: Slot {
      extent: Extent { left: extent.left + arrival, right: extent.right - arrival },
      has_link: root_exit is not none,
    },
  }
}

// With no root to fan out from, the branches just follow one another from x = 0.
fn side_by_side(branches: [Branch]) -> (List<PlacedJunction>, Extent) {
  var members = List<PlacedJunction>(), width = 0
  for branch in branches {
    members.push(branch.junction.shifted(width + branch.slot.extent.left))
    width += branch.slot.extent.left + branch.slot.extent.right
  }

  (members, Extent { left: 0, right: width })
}

// Returns a junction on the backbone and then its branches, all measured from the first. The row
// below it has its cables to the left, its components, its cables to the right and its branches.
// No two share a slot, so a link that goes straight down from one has nothing in its way.
fn fit_under_root(
  components: [Slot],
  seat: Seat,
  branches: [Branch],
  planned: Channel,
) -> (List<PlacedJunction>, Extent) {
  upper = components[..components.size.ceil_div(2)]
  lower = components[upper.size..]
  partners = planned.partners_of(seat)
  leftward = partners.filter(other => other.order() < seat.order())
  rightward = partners.filter(other => other.column > seat.column)
  downward = partners.filter(other => seat.is_above(other))
  cable = Slot { extent: fans.centered(rim.port_pitch) }
  var slots = List.filled(leftward.size, cable)
  slots.extend(lower)
  slots.grow_by(rightward.size, cable)
  first_branch = slots.size
  for branch in branches { slots.push(branch.slot) }

  radius = rim.radius_for(max(upper.size, lower.size + partners.size))
  above = fans.spread(upper, radius, :up)
  below = fans.spread(slots, radius, :down)
  var own = above.spokes, exits = Map<Seat, Spoke>()
  own.extend(below.spokes[leftward.size..leftward.size + lower.size])
  for at, other in leftward { exits[other] = below.spokes[at] }
  for at, other in rightward + downward {
    exits[other] = below.spokes[leftward.size + lower.size + at]
  }

  var members: List<PlacedJunction> = [
    PlacedJunction { spot: Spot { x: 0, y: 0 }, radius, seat, components: own, exits },
  ]
  for at, branch in branches {
    members.push(branch.junction.shifted(below.positions[first_branch + at]))
  }

  (members, above.extent.union(below.extent).union(own_extent(radius)))
}

// A slot for each of a junction's components, which is wide enough for its caption.
fn component_slots(section: Section, junction: Size) -> List<Slot> {
  var slots = List<Slot>()
  for at, arm in section.shape[junction].arms {
    :component(kind, value) = arm.far_end else continue
    var width = min_component_width
    for line in labels.caption(section.names[junction].arms[at], kind, value) {
      width = max(width, labels.width(line, caption_font_size) + caption_gap)
    }

    slots.push(Slot { extent: fans.centered(width) })
  }

  slots
}

fn own_extent(radius: Int) -> Extent { fans.centered(2 * (radius + junction_margin)) }
