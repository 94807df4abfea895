// Draws the bond graph itself, in the layout's coordinates.
import markup
import ./causality
import ./labels
import ./layout { Layout, PlacedJunction, Spot }
import ./sections { Arm, JunctionNames, JunctionShape, Section }
import ./symbols

const line_height = 13

pub fn draw(sections: [Section], layout: Layout) -> Html {
  var hulls = List<Html>(), nodes = List<Html>(), links = List<Html>()
  for at, section in sections {
    for index, junction in section.shape {
      placed = layout.junctions[at][index]
      is_conflict = junction.conflict is not none
      nodes.push(symbols.junction(placed.spot, placed.radius, junction.shares, is_conflict))
      nodes.push(components(junction, section.names[index], placed))
      if junction.arms.any(arm => arm.far_end is :component(:mass, _)) {
        hulls.push(symbols.pontoon(placed.spot, placed.radius))
      }

      for position, arm in junction.arms {
        if arm.far_end is :component(_, _) {
          links.push(link(arm, placed.course_to(position)))
        } else if arm.onward_from(index) is some((distance, far)) {
          links.push(link(arm, layout.course(placed, layout.junctions[at + distance][far])))
        }
      }
    }
  }

  "{hulls}{nodes}{links}"
}

// `course` starts at the arm's own junction.
fn link(arm: Arm, course: [Spot]) -> Html {
  if arm.power_leaves {
    symbols.link(course, arm.far_end_sets)
  } else {
    symbols.link(course.reversed(), arm.far_end_sets.opposite())
  }
}

// Draws a junction's components, each with its caption.
fn components(junction: JunctionShape, names: JunctionNames, placed: PlacedJunction) -> Html {
  var parts = List<Html>()
  for at, spot in placed.tiles() {
    arm = junction.arms[at]
    :component(kind, value) = arm.far_end else panic("a junction's components come first")
    parts.push(
      symbols.component(spot, kind.element, causality.storage(kind.element, arm.far_end_sets))
    )
    parts.push(caption(spot, labels.caption(names.arms[at], kind, value)))
  }

  Html.join(parts)
}

// A caption goes on the side of its component that's away from the backbone.
fn caption(spot: Spot, lines: [Text]) -> Html {
  first_y = if spot.y < 0 { spot.y - 10 - lines.size * line_height } else { spot.y + 31 }
  Html.join(List.filled_by(lines.size, at => {
    symbols.text(Spot { x: spot.x, y: first_y + at * line_height }, "caption", lines[at])
  }))
}
