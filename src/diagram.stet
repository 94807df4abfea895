// Draws the bond graph itself, in the layout's coordinates.
part proofs/diagram

import markup
import ./causality
import ./labels
import ./layout { Layout }
import ./placement { PlacedJunction, Spot }
import ./sections { Arm, JunctionNames, JunctionShape, Section }
import ./symbols

const line_height = 13

// Whether the SVG has a junction's disc, with any conflict marked, and a tile for each of its
// components, with that component's letter and its mark as a store.
spec fn shows_junction(svg: Html, junction: JunctionShape, placed: PlacedJunction) -> Bool {
  is_conflict = junction.conflict is not none
  symbols.junction(placed.spot, placed.radius, junction.shares, is_conflict) returns _
    and includes(svg, symbols.junction(placed.spot, placed.radius, junction.shares, is_conflict))
    and placed.tiles() returns _
    and shows_components(svg, junction.arms, placed.tiles())
}

spec fn shows_components(svg: Html, arms: [Arm], spots: [Spot]) -> Bool {
  every at, arm in arms { shows_component(svg, arm, spots.get(at)) }
}

spec fn shows_component(svg: Html, arm: Arm, place: Spot?) -> Bool {
  :component(kind, _) = arm.far_end else return true
  spot = place else return false
  storage = causality.storage(kind.element, arm.far_end_sets)
  symbols.component(spot, kind.element, storage) returns _
    and includes(svg, symbols.component(spot, kind.element, storage))
}

spec fn includes(svg: Html, part: Html) -> Bool { svg.text().contains(part.text()) }

spec fn shows_section(svg: Html, shape: [JunctionShape], places: [PlacedJunction]) -> Bool {
  every at, junction in shape {
    places.get(at) is some(placed) and shows_junction(svg, junction, placed)
  }
}

pub spec fn shows(svg: Html, sections: [Section], layout: Layout) -> Bool {
  every at, section in sections {
    shows_section(svg, section.shape, layout.junctions.get(at) else [])
  }
}

pub fn draw(sections: [Section], layout: Layout) -> Html {
  claim shows(result, sections, layout)

  var hulls = List<Html>(), nodes: Html = "", links = List<Html>()
  for at, section in sections {
    for index, junction in section.shape {
      invariant shows_section(nodes, section.shape[..index], layout.junctions.get(at) else [])

      placed = layout.junctions[at][index]
      spec earlier = nodes
      node = with_components(junction, section.names[index], placed)
      nodes.add(node)
      proof still_shows(nodes, earlier, sections[..at], layout)

      // Adding a junction keeps the ones before it in its own section, too.
      proof still_shows_section(nodes, earlier, section.shape[..index], layout.junctions[at])
      proof still_shows_junction(nodes, node, junction, placed)
      if junction.arms.any(arm => arm.far_end is :component(:mass, _)) {
        hulls.push(symbols.pontoon(placed.spot, placed.radius))
      }

      for position, arm in junction.arms {
        if arm.far_end is :component(_, _) {
          links.push(link(arm, placed.course_to(position)))
        } else if arm.onward_from(at, index) is some((far_section, far)) {
          links.push(link(arm, layout.lanes.course(placed, layout.junctions[far_section][far])))
        }
      }
    }
  }

  "{hulls}{nodes}{links}"
}

// `course` starts at the arm's own junction.
fn link(arm: Arm, course: [Spot]) -> Html {
  if arm.power_leaves {
    symbols.link(course, arm.far_end_sets)
  } else {
    symbols.link(course.reversed(), arm.far_end_sets.opposite())
  }
}

// Draws a junction and its components, each with its caption.
fn with_components(junction: JunctionShape, names: JunctionNames, placed: PlacedJunction) -> Html {
  claim shows_junction(result, junction, placed)

  is_conflict = junction.conflict is not none
  var svg = symbols.junction(placed.spot, placed.radius, junction.shares, is_conflict)
  spec disc = svg
  spots = placed.tiles()
  for at, arm in junction.arms {
    invariant includes(svg, disc) and shows_components(svg, junction.arms[..at], spots)

    :component(kind, value) = arm.far_end else continue
    spot = spots.get(at) else panic("a junction's components come first, and each has a place")
    svg.add(
      symbols.component(spot, kind.element, causality.storage(kind.element, arm.far_end_sets))
    )
    svg.add(caption(spot, labels.caption(names.arms[at], kind, value)))
  }

  svg
}

// A caption goes on the side of its component that's away from the backbone.
fn caption(spot: Spot, lines: [Text]) -> Html {
  first_y = if spot.y < 0 { spot.y - 10 - lines.size * line_height } else { spot.y + 31 }
  Html.join(List.filled_by(lines.size, at => {
    symbols.text(Spot { x: spot.x, y: first_y + at * line_height }, "caption", lines[at])
  }))
}
