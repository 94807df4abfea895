// The ports around a junction, where its links end. There's one to its left, one to its right, and
// a row of them above and below. A busy junction grows to make room, so no link has to stop short.

pub const min_radius = 15
pub const link_gap = 8     // From a symbol's edge to the end of a link.
pub const port_pitch = 20  // The length of a causal stroke, and a little space.

// A port's distances from its junction's center: to the right, and up or down.
pub data Port { across: Int, outward: Int }

// The radius that a junction needs for a row of this many ports.
pub fn radius_for(port_count: Size) -> Int {
  claim result >= min_radius and has_room(result, port_count)

  half_span = max(port_count - 1, 0) * port_pitch / 2

  // The row stops well short of the sides, where a link would only graze the junction.
  outward = max(port_pitch, half_span / 2)
  reach = (half_span * half_span + outward * outward).isqrt() + 1
  max(min_radius, reach - link_gap)
}

fn has_room(radius: Int, port_count: Size) -> Bool {
  half_span = max(port_count - 1, 0) * port_pitch / 2
  reach = radius + link_gap
  half_span * half_span + port_pitch * port_pitch <= reach * reach
}

// The ports of one row, from left to right.
pub fn ports(radius: Int, count: Size) -> List<Port> {
  require radius >= min_radius and has_room(radius, count)
  claim result.size == count

  // Each is outside the junction, and within 30 pixels of its edge.
  claim every port in result { is_between(port, radius, radius + 30) }

  // Each is further than a stroke's length from the rest of its row, and from the other ports.
  claim every at in 1..count { result[at].across - result[at - 1].across >= 20 }
  claim every port in result { port.outward >= 20 }

  List.filled_by(count, at => port_at(radius, count, at))
}

fn port_at(radius: Int, count: Size, at: Int) -> Port {
  require radius >= min_radius and has_room(radius, count) and 0 <= at < count
  claim result.across == (2 * at - (count - 1)) * 10
  claim is_between(result, radius, radius + 30) and result.outward >= 20

  across = (2 * at - (count - 1)) * port_pitch / 2
  reach = radius + link_gap
  Port { across, outward: (reach * reach - across * across).isqrt() }
}

spec fn is_between(port: Port, inner: Int, outer: Int) -> Bool {
  inner * inner < port.across * port.across + port.outward * port.outward <= outer * outer
}

expect [0, 1, 2, 3, 12].map(count => radius_for(count)) == [15, 15, 15, 21, 115]
expect ports(15, 1) == [Port { across: 0, outward: 23 }]
expect ports(15, 2) == [Port { across: -10, outward: 20 }, Port { across: 10, outward: 20 }]
