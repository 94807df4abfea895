// Where a junction and its components are in the picture. y grows downward.
import ./channel { Seat }
import ./rim

pub const tile_half_width = 15
pub const tile_reach = tile_half_width + rim.link_gap  // From a component's center to its link.
pub const caption_room = 70  // From the center of a component to the far side of its caption.

pub data Spot { x: Int, y: Int }

pub fn Spot.moved(self, by: Spot) -> Spot { Spot { x: @x + by.x, y: @y + by.y } }

// A straight line from one of a junction's ports.
pub data Spoke { port: Spot, end: Spot }

// The spokes are measured from `spot`.
pub data PlacedJunction {
  spot: Spot,
  radius: Int,
  seat: Seat,
  components: List<Spoke>,  // In the order of the junction's arms.
  exits: Map<Seat, Spoke>,  // Its ways into the channel, by the junctions that they lead to.
}

pub fn PlacedJunction.shifted(self, right: Int) -> PlacedJunction {
  PlacedJunction { ..self, spot: @spot.moved(Spot { x: right, y: 0 }) }
}

// The centers of a junction's components.
pub fn PlacedJunction.tiles(self) -> List<Spot> {
  @components.map(spoke => {
    @spot.moved(Spot { ..spoke.end, y: spoke.end.y + spoke.end.y.sign() * tile_reach })
  })
}

// The course of the link from a junction to one of its components.
pub fn PlacedJunction.course_to(self, component: Size) -> List<Spot> {
  [@spot.moved(@components[component].port), @spot.moved(@components[component].end)]
}
