// Plans the channel, a strip below the backbone and above its branches that has no symbols in it.
//
// A link between junctions that aren't side by side goes through the channel. One from a junction
// on the backbone to its own branch goes straight down. Any other is a cable, which enters
// vertically, runs along a lane and leaves vertically, so it only crosses links at right angles.

// Where a junction is: in which column of the whole backbone, and at which position among that
// column's branches. `branch` is none for the junction that's on the backbone. An offshore sea's
// junctions are in the branches' row, just before their column, with nothing above them.
pub data Seat { column: Size, branch: Size?, is_offshore: Bool = false }

// Sorts the places where cables enter the channel, from left to right.
pub fn Seat.order(self) -> (Int, Int, Int) {
  (@column, Int(not @is_offshore), if @branch is some(at) { at } else { -1 })
}

// Whether two junctions are next to each other in one row.
pub fn Seat.is_beside(self, other: Seat) -> Bool {
  match (@branch, other.branch) {
    (none, none) => (@column - other.column).abs() == 1
    (some(one), some(another)) =>
      @column == other.column and @is_offshore == other.is_offshore and (one - another).abs() == 1
    else => false
  }
}

pub fn Seat.is_above(self, other: Seat) -> Bool {
  @column == other.column and @branch is none and not other.is_offshore
}

// Two junctions never have more than one link between them, so a link is known by its ends.
type Span { left: Seat, right: Seat }

fn span(one: Seat, other: Seat) -> Span {
  if one.order() < other.order() {
    Span { left: one, right: other }
  } else {
    Span { left: other, right: one }
  }
}

pub type Channel {
  partners: Map<Seat, List<Seat>>,
  lanes: Map<Span, Size>,
  pub readonly lane_count: Size,
}

pub fn Channel.new(links: [(Seat, Seat)]) -> Channel {
  var partners = Map<Seat, List<Seat>>(), cables = List<Span>()
  for (one, other) in links {
    if one.is_beside(other) { continue }
    partners.get_or_insert(one, []).push(other)
    partners.get_or_insert(other, []).push(one)
    if not one.is_above(other) and not other.is_above(one) { cables.push(span(one, other)) }
  }

  // These orders let the cables that meet at a junction nest, where others would have them cross.
  for seat, edit others in partners {
    others.sort_by(other => other.order())
    if seat.branch is none { continue }
    left_count = others.count(other => other.order() < seat.order())
    others[..left_count].reverse()
    others[left_count..].reverse()
  }

  cables.sort_by(cable => {
    (column, part, branch) = cable.right.order()
    (cable.left.order(), -column, -part, -branch)
  })

  // This has the last cable in each lane, and gives the one that ends soonest.
  var latest = Heap<(Span, Size)>(), lanes = Map<Span, Size>()
  for cable in cables {
    var lane = latest.size
    if latest.peek() is some((last, its_lane)) and last.right.order() < cable.left.order() {
      lane = its_lane
      latest.pop(ends_sooner)
    }

    latest.push((cable, lane), ends_sooner)
    lanes[cable] = lane
  }

  Channel { partners, lanes, lane_count: latest.size }
}

fn ends_sooner(one: (Span, Size), other: (Span, Size)) -> Bool {
  one.0.right.order() < other.0.right.order()
}

// The junctions that this one reaches through the channel, in the order of its links to them.
pub fn Channel.partners_of(self, seat: Seat) -> List<Seat> { @partners.get(seat) else [] }

// A link's lane, counted from the top, or none if it isn't a cable.
pub fn Channel.lane(self, one: Seat, other: Seat) -> Size? { @lanes.get(span(one, other)) }
