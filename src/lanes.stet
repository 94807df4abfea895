// Gives the channel's lanes their depths, and routes the links between junctions along them.
import ./channel { Channel, Seat }
import ./placement { PlacedJunction, Spot, caption_room, tile_reach }
import ./rim

const plain_gap = 16
const labeled_gap = 34  // A label is much nearer to its own lane than to the one above.

// `lower_edge` is the y at which the channel ends, even if it has no lanes.
pub type Lanes { channel: Channel, first_y: Int, gap: Int, pub readonly lower_edge: Int }

// The first lane is below the captions of the junctions that are on the backbone.
pub fn Lanes.new(
  take channel: Channel,
  junctions: [List<PlacedJunction>],
  has_labels: Bool,
) -> Lanes {
  deepest = backbone_depth(junctions)
  first_y = deepest + tile_reach + caption_room
  gap = if has_labels { labeled_gap } else { plain_gap }
  lower_edge = if channel.lane_count == 0 {
    deepest
  } else {
    first_y + (channel.lane_count - 1) * gap
  }

  Lanes { channel, first_y, gap, lower_edge }
}

// How far down the backbone's junctions and their spokes go.
fn backbone_depth(junctions: [List<PlacedJunction>]) -> Int {
  var deepest = 0
  for section in junctions {
    for junction in section {
      if junction.seat.branch is not none { continue }
      deepest = max(deepest, junction.radius)
      for spoke in junction.components { deepest = max(deepest, spoke.end.y) }
      for _, spoke in junction.exits { deepest = max(deepest, spoke.end.y) }
    }
  }

  deepest
}

pub fn Lanes.is_empty(self) -> Bool { @channel.lane_count == 0 }

// The y of the lane that a link runs along, or none if it isn't a cable.
pub fn Lanes.y_between(self, one: Seat, other: Seat) -> Int? {
  @channel.lane(one, other).map(lane => @first_y + lane * @gap)
}

// The course of the link from one junction to another, as its ends and the corners between.
pub fn Lanes.course(self, from: PlacedJunction, to: PlacedJunction) -> List<Spot> {
  if from.seat.is_beside(to.seat) { return [side_port(from, to), side_port(to, from)] }
  var course = way_out(from, to)
  arrival = way_out(to, from).reversed()
  if @y_between(from.seat, to.seat) is some(y) {
    course += [Spot { x: course[course.size - 1].x, y }, Spot { x: arrival[0].x, y }]
  }

  course + arrival
}

fn side_port(from: PlacedJunction, toward: PlacedJunction) -> Spot {
  direction = (toward.spot.x - from.spot.x).sign()
  from.spot.moved(Spot { x: direction * (from.radius + rim.link_gap), y: 0 })
}

// A link's course from a junction to where it starts to go straight up or down.
fn way_out(from: PlacedJunction, toward: PlacedJunction) -> List<Spot> {
  exit = from.exits.get(toward.seat) else panic("each link through the channel has an exit")
  if exit.end.x == exit.port.x { return [from.spot.moved(exit.port)] }
  [from.spot.moved(exit.port), from.spot.moved(exit.end)]
}
