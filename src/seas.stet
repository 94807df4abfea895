// Redivides a graph into sections for its picture, so that what's between a pontoon and a shared
// sea is in that pontoon's section. As it's built, a graph has all of that with the sea's first
// pontoon.
import graph { UnionFind }
import ./causality { CausalGraph }
import ./model { Variety }
import ./sections { graph_tally }

// What's left of a graph once the junctions of its masses and its seas are taken out falls into
// pieces, such as a float or a mooring. Each has the first pontoon's section that it's linked to,
// and the junctions of the seas that it's linked to.
type Piece { pontoon: Size? = none, seas: List<Size> = [] }

// The order of a section's junctions. It mustn't depend on which pontoon reached a sea first, or
// like pontoons wouldn't match.
type Rank = hull | float | other | sea

// Where a junction goes. A pontoon's floats are in the order of their seas, so a float also has the
// section of its first sea.
type Home { section: Size, rank: Rank, sea_section: Size = 0 }

fn Home.sort_key(self) -> (Int, Int, Int) { (@section, Int(@rank), @sea_section) }

// Where a sea goes.
pub type Berth =
  | offshore  // In a section of its own, after all of the others.
  | inshore   // In its first pontoon's section, so that a fold repeats it.
  | as_built  // There too, along with all of its floats, like any other joint.

// The junctions of the joints that have a motion, and that components join directly to two or more
// masses. Such a junction has too many links to be simplified away.
pub fn shared_seas(graph: CausalGraph) -> List<Size> {
  var masses = Set<Size>(), moved = Map<Size, Size>(), pairs = Set<(Size, Size)>()
  for causal in graph.links {
    :component(component) = causal.link.target else continue
    if component.kind == :mass { masses.add(component.point) }
    if component.kind == :motion { moved[component.point] = causal.link.junction }
    if component.other is some(other) {
      pairs.extend([(component.point, other), (other, component.point)])
    }
  }

  var mass_counts = Map<Size, Int>()
  for (point, other) in pairs {
    if moved.has(point) and not masses.has(point) and masses.has(other) {
      mass_counts.increment(point)
    }
  }

  mass_counts
    .filter_map((point, count) => if count >= 2 { moved.get(point) } else { none })
    .sorted()
}

// Returns the pieces, and the position among them of each junction's.
fn pieces_of(graph: CausalGraph, seas: Set<Size>) -> (List<Piece>, List<Size>) {
  is_cut =
    List.filled_by(graph.junctions.size, at => graph.junctions[at].holds_mass or seas.has(at))
  var joined = UnionFind.new(), borders = List<(Size, Size)>()
  for causal in graph.links {
    :junction(far) = causal.link.target else continue
    near = causal.link.junction
    if is_cut[near] {
      borders.push((far, near))
    } else if is_cut[far] {
      borders.push((near, far))
    } else {
      _ = joined.union(near, far)
    }
  }

  piece_of = List.filled_by(graph.junctions.size, at => joined.find(at))
  var pieces = List.filled(graph.junctions.size, Piece {})
  for (inside, outside) in borders {
    edit piece = pieces[piece_of[inside]]
    section = graph.junctions[outside].section
    if seas.has(outside) {
      piece.seas.push(outside)
    } else {
      piece.pontoon = min(piece.pontoon else section, section)
    }
  }

  (pieces, piece_of)
}

// Puts each sea in its berth, and each piece with its first pontoon, or else with its first sea.
pub fn rehomed(graph: CausalGraph, berths: Map<Size, Berth>) -> CausalGraph {
  claim every variety: Variety {
    graph_tally(result.links, variety) == graph_tally(graph.links, variety)
  }

  (pieces, piece_of) = pieces_of(
    graph,
    Set.of(berths.filter_map((sea, berth) => if berth == :as_built { none } else { some(sea) })),
  )
  pontoons = pontoons_of_seas(pieces)
  first_offshore = section_count(graph)
  var sea_sections = Map<Size, Size>(), next_offshore = first_offshore
  for sea, berth in berths {
    match berth {
      :offshore => {
        sea_sections[sea] = next_offshore
        next_offshore += 1
      }
      :inshore => sea_sections[sea] = pontoons.get(sea)?.min() else panic("a sea has pontoons")
      :as_built => {}
    }
  }

  first_seas = pieces.map(piece => piece.seas.filter_map(sea => sea_sections.get(sea)).min())
  homes = List.filled_by(graph.junctions.size, at => {
    junction = graph.junctions[at]
    if junction.holds_mass { return Home { section: junction.section, rank: :hull } }
    if sea_sections.get(at) is some(section) { return Home { section, rank: :sea } }
    sea_section = first_seas[piece_of[at]]
      else return Home { section: junction.section, rank: :other }
    pontoon = pieces[piece_of[at]].pontoon else return Home { section: sea_section, rank: :sea }
    Home { section: pontoon, rank: :float, sea_section }
  })

  order = List.filled_by(graph.junctions.size, at => Size(at)).sorted_by(at => homes[at].sort_key())
  graph.rearranged(order, homes.map(home => home.section), first_offshore)
}

// For each of these seas, the sections of the pontoons that it carries.
pub fn pontoons_on(graph: CausalGraph, seas: [Size]) -> Map<Size, List<Size>> {
  (pieces, _) = pieces_of(graph, Set.of(seas))
  pontoons_of_seas(pieces)
}

fn pontoons_of_seas(pieces: [Piece]) -> Map<Size, List<Size>> {
  var pontoons = Map<Size, List<Size>>()
  for piece in pieces {
    pontoon = piece.pontoon else continue
    for sea in piece.seas { pontoons.get_or_insert(sea, []).push(pontoon) }
  }

  pontoons
}

pub fn section_count(graph: CausalGraph) -> Size {
  if graph.junctions.last() is some(last) { last.section + 1 } else { 0 }
}
