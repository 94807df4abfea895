// Cuts a causal graph into the sections of its backbone. Each is described with no reference to its
// names or its position, so that two sections are alike exactly when their shapes are equal.
part proofs/sections

import ./bond_graph { Junction, Quantity }
import ./causality { CausalGraph, CausalLink, Conflict }
import ./model { Kind, Variety }

// What's at the other end of a link. A distance counts sections, and `junction` is a position
// within that section. A link between sections is described in full by the earlier one. The
// offshore seas are the last sections, and a link to one says which it is, and not how far away.
pub type FarEnd =
  | component(kind: Kind, value: F64?)
  | junction(distance: Size, junction: Size)
  | sea(section: Size, junction: Size)
  | earlier_section(distance: Size)

// A link as it's seen from one of its junctions.
pub data Arm { far_end: FarEnd, far_end_sets: Quantity, power_leaves: Bool }

// The arms that lead to components come first.
pub data JunctionShape { shares: Quantity, conflict: Conflict?, arms: List<Arm> }

// The names of a junction, and of what's at the far end of each of its arms.
pub data JunctionNames { junction: Text, arms: List<Text> }

// Both lists have an item for each junction. An offshore section is a shared sea by itself.
pub data Section { shape: List<JunctionShape>, names: List<JunctionNames>, is_offshore: Bool }

// Where a junction is: in which section, and at which position within it.
type Place { section: Size, junction: Size, is_offshore: Bool }

pub fn cut(graph: CausalGraph) -> List<Section> {
  // No component is lost, repeated or changed.
  claim every variety: Variety {
    result.sum(section => tally(section.shape, variety)) == graph_tally(graph.links, variety)
  }

  // Each junction is described in full, in its own section, and a section has nothing else.
  claim every at in 0..graph.junctions.size { is_described(result, graph, at) }
  claim every at, section in result { section.shape.size == member_count(graph.junctions, at) }

  arms = named_arms(graph)
  var sections = List<Section>()
  for at, junction in graph.junctions {
    invariant every done in 0..at { graph.junctions[done].section < sections.size }
    invariant every index, section in sections {
      section.shape.size == member_count(graph.junctions[..at], index)
    }

    invariant every done in 0..at { is_described(sections, graph, done) }
    invariant every variety: Variety {
      sections.sum(section => tally(section.shape, variety))
        == arms[..at].sum(named => named.count(each => leads_to(each.0, variety)))
    }

    if junction.section == sections.size {
      sections.push(Section { shape: [], names: [], is_offshore: junction.is_offshore })
    }

    in_order = arms[at].sorted_by(((arm, _)) => arm.far_end.sort_key())
    edit section = sections[junction.section]
    section.shape.push(JunctionShape {
      shares: junction.shares,
      conflict: graph.conflicts[at],
      arms: in_order.map(((arm, _)) => arm),
    })

    section.names.push(JunctionNames {
      junction: junction.name,
      arms: in_order.map(((_, name)) => name),
    })
  }

  sections
}

fn places_of(junctions: [Junction]) -> List<Place> {
  claim result.size == junctions.size
  claim every at, place in result {
    place.section == junctions[at].section
      and place.junction == position(junctions, at)
      and place.is_offshore == junctions[at].is_offshore
  }

  var places = List<Place>(), sizes = List<Size>()
  for at, member in junctions {
    invariant every done in 0..at { junctions[done].section < sizes.size }
    invariant every section, size in sizes { size == member_count(junctions[..at], section) }

    if member.section == sizes.size { sizes.push(0) }
    places.push(Place {
      section: member.section,
      junction: sizes[member.section],
      is_offshore: member.is_offshore,
    })

    sizes[member.section] += 1
  }

  places
}

fn named_arms(graph: CausalGraph) -> List<List<(Arm, Text)>> {
  claim result.size == graph.junctions.size
  claim every variety: Variety {
    result.sum(named => named.count(each => leads_to(each.0, variety)))
      == graph_tally(graph.links, variety)
  }

  claim every at, named in result {
    every arm: Arm {
      named.count(each => each.0 == arm) == links_like(graph.junctions, graph.links, at, arm)
    }
  }

  places = places_of(graph.junctions)
  var arms = List.filled(graph.junctions.size, List<(Arm, Text)>())
  for done, causal in graph.links {
    invariant every variety: Variety {
      arms.sum(named => named.count(each => leads_to(each.0, variety)))
        == graph_tally(graph.links[..done], variety)
    }

    invariant every at, named in arms {
      every arm: Arm {
        named.count(each => each.0 == arm)
          == links_like(graph.junctions, graph.links[..done], at, arm)
      }
    }

    near = causal.link.junction
    (far_end, name) = match causal.link.target {
      :component(component) => (FarEnd.component(component.kind, component.value), component.name)
      :junction(far) => (places[far].seen_from(places[near]), graph.junctions[far].name)
    }

    power_leaves = not causal.link.target.supplies_power()
    arms[near].push((Arm { far_end, far_end_sets: causal.target_sets, power_leaves }, name))
    if causal.link.target is :junction(far) {
      back = Arm {
        far_end: places[near].seen_from(places[far]),
        far_end_sets: causal.target_sets.opposite(),
        power_leaves: false,
      }

      arms[far].push((back, graph.junctions[near].name))
    }
  }

  arms
}

fn Place.seen_from(self, viewer: Place) -> FarEnd {
  if @section < viewer.section {
    :earlier_section(viewer.section - @section)
  } else if @is_offshore and @section > viewer.section {
    :sea(@section, @junction)
  } else {
    :junction(@section - viewer.section, @junction)
  }
}

fn FarEnd.sort_key(self) -> (Int, Int, Int) {
  match self {
    :component(kind, _) => (0, Int(kind), 0)
    :junction(distance, junction) => (1, distance, junction)
    :earlier_section(distance) => (2, distance, 0)
    :sea(section, junction) => (3, section, junction)
  }
}

// The section and the position of the junction that an arm leads to, if that comes after its own.
// Of the two arms of a link between junctions, just one does.
pub fn Arm.onward_from(self, section: Size, junction: Size) -> (Size, Size)? {
  match @far_end {
    :junction(distance, far) if distance > 0 or far >= junction => (section + distance, far)
    :sea(sea, far) => (sea, far)
    :junction(_, _) | :component(_, _) | :earlier_section(_) => none
  }
}

// How many sections away a section's longest link goes, in either direction, unless it's to a sea
// that's offshore.
pub fn Section.reach(self) -> Size {
  var reach: Size = 0
  for junction in @shape {
    for arm in junction.arms {
      if arm.far_end is :junction(distance, _) | :earlier_section(distance) {
        reach = max(reach, distance)
      }
    }
  }

  reach
}

// A link from a section's junction to one in an offshore sea's section.
pub data SeaLink { from: Size, sea: Size, to: Size }

pub fn Section.sea_links(self) -> List<SeaLink> {
  var links = List<SeaLink>()
  for from, junction in @shape {
    for arm in junction.arms {
      if arm.far_end is :sea(sea, to) { links.push(SeaLink { from, sea, to }) }
    }
  }

  links
}
