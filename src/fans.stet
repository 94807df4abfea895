// Spreads links from a junction's ports to a row of slots above or below it. Everything here is
// measured from the junction's center.
import ./placement { Spoke, Spot }
import ./rim

const min_depth = 85
const min_link_length = 40

pub table Side | sign: Int {
  up           | -1
  down         | 1
}

// How much room something needs to the left and to the right of a point.
pub data Extent { left: Int, right: Int }

// A place in a row. Its extent is measured from where its link arrives, if it has one.
pub data Slot { extent: Extent, has_link: Bool = true }

// `positions` has the x of every slot, and `spokes` has an item for each slot that has a link.
pub data Fan { positions: List<Int>, spokes: List<Spoke>, extent: Extent }

pub fn centered(width: Int) -> Extent { Extent { left: width / 2, right: width.ceil_div(2) } }

pub fn Extent.union(self, other: Extent) -> Extent {
  Extent { left: max(@left, other.left), right: max(@right, other.right) }
}

// Each slot with a link has to be at least as wide as the space between two ports.
pub fn spread(slots: [Slot], radius: Int, side: Side) -> Fan {
  var positions = List<Int>(), linked = List<Int>(), width = 0
  for slot in slots {
    position = width + slot.extent.left
    positions.push(position)
    if slot.has_link { linked.push(position) }
    width = position + slot.extent.right
  }

  // The junction is level with the middle link, and not with the middle of the row. So every link
  // leans outward from its port, and none cuts back across the junction or a neighbor's stroke.
  count = linked.size
  middle = if count == 0 { 0 } else { (linked[(count - 1) / 2] + linked[count / 2]) / 2 }

  // A wide row stands further off, so that its outer links don't graze one another.
  lean = linked.map(position => (position - middle).abs()).max() else 0
  depth = max(min_depth, radius + rim.link_gap + max(min_link_length, lean / 2))
  ports = rim.ports(radius, count)
  Fan {
    positions: positions.map(position => position - middle),
    spokes: List.filled_by(count, at => Spoke {
      port: Spot { x: ports[at].across, y: side.sign * ports[at].outward },
      end: Spot { x: linked[at] - middle, y: side.sign * depth },
    }),
    extent: Extent { left: middle, right: width - middle },
  }
}
