// Cuts a causal graph into the sections of its backbone. Each is described with no reference to its
// names or its position, so that two sections are alike exactly when their shapes are equal.
import ./bond_graph { Quantity }
import ./causality { CausalGraph, Conflict }
import ./model { Kind }

// What's at the other end of a link. A distance counts sections, and `junction` is a position
// within that section. A link between sections is described in full by the earlier one.
pub type FarEnd =
  | component(kind: Kind, value: F64?)
  | junction(distance: Size, junction: Size)
  | earlier_section(distance: Size)

// A link as it's seen from one of its junctions.
pub data Arm { far_end: FarEnd, far_end_sets: Quantity, power_leaves: Bool }

// The arms that lead to components come first.
pub data JunctionShape { shares: Quantity, conflict: Conflict?, arms: List<Arm> }

// The names of a junction, and of what's at the far end of each of its arms.
pub data JunctionNames { junction: Text, arms: List<Text> }

// Both lists have an item for each junction.
pub data Section { shape: List<JunctionShape>, names: List<JunctionNames> }

// Where a junction is: in which section, and at which position within it.
type Place { section: Size, junction: Size }

pub fn cut(graph: CausalGraph) -> List<Section> {
  arms = named_arms(graph)
  var sections = List<Section>()
  for at, junction in graph.junctions {
    if junction.section == sections.size { sections.push(Section { shape: [], names: [] }) }
    in_order = arms[at].sorted_by(((arm, _)) => arm.far_end.sort_key())
    edit section = sections[junction.section]
    section.shape.push(JunctionShape {
      shares: junction.shares,
      conflict: graph.conflicts[at],
      arms: in_order.map(((arm, _)) => arm),
    })

    section.names.push(JunctionNames {
      junction: junction.name,
      arms: in_order.map(((_, name)) => name),
    })
  }

  sections
}

fn named_arms(graph: CausalGraph) -> List<List<(Arm, Text)>> {
  var places = List<Place>()
  for members in graph.junctions.chunks_by(junction => junction.section) {
    for junction, member in members { places.push(Place { section: member.section, junction }) }
  }

  var arms = List.filled(graph.junctions.size, List<(Arm, Text)>())
  for causal in graph.links {
    near = causal.link.junction
    (far_end, name) = match causal.link.target {
      :component(component) => (FarEnd.component(component.kind, component.value), component.name)
      :junction(far) => (places[far].seen_from(places[near]), graph.junctions[far].name)
    }

    power_leaves = not causal.link.target.supplies_power()
    arms[near].push((Arm { far_end, far_end_sets: causal.target_sets, power_leaves }, name))
    if causal.link.target is :junction(far) {
      back = Arm {
        far_end: places[near].seen_from(places[far]),
        far_end_sets: causal.target_sets.opposite(),
        power_leaves: false,
      }

      arms[far].push((back, graph.junctions[near].name))
    }
  }

  arms
}

fn Place.seen_from(self, viewer: Place) -> FarEnd {
  if @section < viewer.section {
    :earlier_section(viewer.section - @section)
  } else {
    :junction(@section - viewer.section, @junction)
  }
}

fn FarEnd.sort_key(self) -> (Int, Int, Int) {
  match self {
    :component(kind, _) => (0, Int(kind), 0)
    :junction(distance, junction) => (1, distance, junction)
    :earlier_section(distance) => (2, distance, 0)
  }
}

// The distance and the position of the junction that an arm leads to, if that comes after its own.
// Of the two arms of a link between junctions, just one does.
pub fn Arm.onward_from(self, junction: Size) -> (Size, Size)? {
  :junction(distance, far) = @far_end else return none
  if distance == 0 and far < junction { none } else { (distance, far) }
}

// How many sections away a section's longest link goes, in either direction.
pub fn Section.reach(self) -> Size {
  var reach: Size = 0
  for junction in @shape {
    for arm in junction.arms {
      if arm.far_end is :junction(distance, _) | :earlier_section(distance) {
        reach = max(reach, distance)
      }
    }
  }

  reach
}
