// Draws the bond graph itself, in the layout's coordinates.
import markup
import math { tau }
import ./bond_graph { Quantity }
import ./causality
import ./labels
import ./layout { Layout, PlacedJunction, Spot }
import ./sections { Arm, JunctionNames, JunctionShape, Section }
import ./symbols { End }

const line_height = 13
const stroke_room = 19.0  // The width of a causal stroke, and a little space.
const curve_depth = 80
const curve_reach = 120

// A link on the page. Power is counted from its tail to its head.
type Wire { tail: End, head: End, head_sets: Quantity }

pub fn draw(sections: [Section], layout: Layout) -> Html {
  var hulls = List<Html>(), nodes = List<Html>()
  for at, section in sections {
    for index, junction in section.shape {
      placed = layout.junctions[at][index]
      nodes.push(symbols.junction(placed.spot, junction.shares, junction.conflict is not none))
      nodes.push(components(junction, section.names[index], placed))
      if junction.arms.any(arm => arm.far_end is :component(:mass, _)) {
        hulls.push(symbols.pontoon(placed.spot))
      }
    }
  }

  wires = route(sections, layout)
  angles = angles_by_spot(wires)
  links = wires.map(
    wire => symbols.link(spaced(wire.tail, angles), spaced(wire.head, angles), wire.head_sets)
  )
  "{hulls}{nodes}{links}"
}

fn route(sections: [Section], layout: Layout) -> List<Wire> {
  var wires = List<Wire>(), curve_counts = Map<(Spot, Int), Int>()
  for at, section in sections {
    for index, junction in section.shape {
      near = layout.junctions[at][index]
      for position, spot in near.components {
        wires.push(straight(junction.arms[position], near.spot, spot))
      }

      for arm in junction.arms {
        :junction(distance, far_index) = arm.far_end else continue

        // A link within a section has two arms there, and is drawn for just one of them.
        if distance == 0 and far_index < index { continue }
        far = layout.junctions[at + distance][far_index]
        if near.is_beside(far) {
          wires.push(straight(arm, near.spot, far.spot))
        } else {
          near_end = curving(near.spot, far.spot, edit curve_counts)
          wires.push(wire_for(arm, near_end, curving(far.spot, near.spot, edit curve_counts)))
        }
      }
    }
  }

  wires
}

fn wire_for(arm: Arm, near: End, far: End) -> Wire {
  if arm.power_leaves {
    Wire { tail: near, head: far, head_sets: arm.far_end_sets }
  } else {
    Wire { tail: far, head: near, head_sets: arm.far_end_sets.opposite() }
  }
}

fn straight(arm: Arm, near: Spot, far: Spot) -> Wire {
  wire_for(arm, End { spot: near, heading: far }, End { spot: far, heading: near })
}

// A link that would run through other junctions curves through the gap below the backbone instead.
// Each further curve on the same side of a junction leaves it more steeply, so that none is hidden.
fn curving(spot: Spot, toward: Spot, edit curve_counts: Map<(Spot, Int), Int>) -> End {
  side = (toward.x - spot.x).sign()
  edit count = curve_counts.get_or_insert((spot, side), 0)
  count += 1
  y = if spot.y == 0 { curve_depth } else { spot.y - curve_depth }
  End { spot, heading: Spot { x: spot.x + side * curve_reach / count, y } }
}

// The angles at which links leave each symbol, in order.
fn angles_by_spot(wires: [Wire]) -> Map<Spot, List<F64>> {
  var angles = Map<Spot, List<F64>>()
  for wire in wires {
    for end in [wire.tail, wire.head] { angles.get_or_insert(end.spot, []).push(end.angle()) }
  }

  for _, edit around in angles { around.sort_by(angle => angle) }
  angles
}

// Starts a link further from its symbol if another is close beside it, to keep their strokes apart.
fn spaced(end: End, angles: Map<Spot, List<F64>>) -> End {
  around = angles.get(end.spot) else panic("every end's angle was recorded")
  angle = end.angle()
  at = around.partition_point(other => other < angle)
  before = if at > 0 { around[at - 1] } else { around[around.size - 1] - tau }
  after = if at + 1 < around.size { around[at + 1] } else { around[0] + tau }
  wanted = min(stroke_room / min(angle - before, after - angle), end.length() / 2.0)
  End { ..end, gap: max(end.gap, wanted) }
}

// Draws a junction's components, each with its caption.
fn components(junction: JunctionShape, names: JunctionNames, placed: PlacedJunction) -> Html {
  var parts = List<Html>()
  for at, spot in placed.components {
    arm = junction.arms[at]
    :component(kind, value) = arm.far_end else panic("a junction's components come first")
    parts.push(
      symbols.component(spot, kind.element, causality.storage(kind.element, arm.far_end_sets))
    )
    parts.push(caption(spot, labels.caption(names.arms[at], kind, value)))
  }

  Html.join(parts)
}

// A caption goes on the side of its component that's away from the backbone.
fn caption(spot: Spot, lines: [Text]) -> Html {
  first_y = if spot.y < 0 { spot.y - 10 - lines.size * line_height } else { spot.y + 31 }
  Html.join(List.filled_by(lines.size, at => {
    symbols.text(Spot { x: spot.x, y: first_y + at * line_height }, "caption", lines[at])
  }))
}
