// Draws the bond graph itself, in the layout's coordinates.
import markup
import ./causality
import ./labels
import ./layout { Layout, PlacedJunction, Spot }
import ./sections { Arm, JunctionNames, JunctionShape, Section }
import ./symbols { End }

const line_height = 13

pub fn draw(sections: [Section], layout: Layout) -> Html {
  var hulls = List<Html>(), links = List<Html>(), nodes = List<Html>()
  for at, section in sections {
    for index, junction in section.shape {
      placed = layout.junctions[at][index]
      nodes.push(symbols.junction(placed.spot, junction.shares, junction.conflict is not none))
      nodes.push(components(junction, section.names[index], placed))
      for arm in junction.arms {
        if arm.far_end is :component(:mass, _) { hulls.push(symbols.pontoon(placed.spot)) }

        // A link within a section has two arms there, and is drawn for just one of them.
        if arm.far_end is :junction(distance, far) and (distance > 0 or far > index) {
          (near_end, far_end) = route(placed, layout.junctions[at + distance][far])
          links.push(link(arm, near_end, far_end))
        }
      }
    }
  }

  "{hulls}{links}{nodes}"
}

fn link(arm: Arm, near: End, far: End) -> Html {
  if arm.power_leaves {
    symbols.link(near, far, arm.far_end_sets)
  } else {
    symbols.link(far, near, arm.far_end_sets.opposite())
  }
}

// A link that would run through other junctions curves through the gap below the backbone instead.
fn route(near: PlacedJunction, far: PlacedJunction) -> (End, End) {
  if near.is_beside(far) {
    (End { spot: near.spot, heading: far.spot }, End { spot: far.spot, heading: near.spot })
  } else {
    (curving(near.spot, far.spot), curving(far.spot, near.spot))
  }
}

fn curving(spot: Spot, toward: Spot) -> End {
  x = spot.x + 100 * (toward.x - spot.x).sign()
  y = if spot.y == 0 { 80 } else { spot.y - 80 }
  End { spot, heading: Spot { x, y }, gap: symbols.clearance + 8 }
}

// Draws a junction's components, each with its link and its caption.
fn components(junction: JunctionShape, names: JunctionNames, placed: PlacedJunction) -> Html {
  // The more links there are, the further out they start, so that their strokes stay apart.
  gap = max(symbols.clearance, 5 * placed.components.size)
  var parts = List<Html>()
  for at, spot in placed.components {
    arm = junction.arms[at]
    :component(kind, value) = arm.far_end else panic("a junction's components come first")
    parts.push(
      link(arm, End { spot: placed.spot, heading: spot, gap }, End { spot, heading: placed.spot })
    )
    parts.push(
      symbols.component(spot, kind.element, causality.storage(kind.element, arm.far_end_sets))
    )
    parts.push(caption(spot, labels.caption(names.arms[at], kind, value)))
  }

  Html.join(parts)
}

// A caption goes on the side of its component that's away from the backbone.
fn caption(spot: Spot, lines: [Text]) -> Html {
  first_y = if spot.y < 0 { spot.y - 10 - lines.size * line_height } else { spot.y + 31 }
  Html.join(List.filled_by(lines.size, at => {
    symbols.text(Spot { x: spot.x, y: first_y + at * line_height }, "caption", lines[at])
  }))
}
