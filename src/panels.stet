// Turns runs of sections into the panels that are drawn: one copy of each run, labeled for all the
// copies, and linked as if the others had been cut out of the bridge.
part proofs/panels

import ./bond_graph { Junction }
import ./causality { CausalGraph }
import ./fold { Run }
import ./model { Variety }
import ./sections {
  Arm, JunctionNames, JunctionShape, Section, are_alike, is_described, leads_to, member_count,
  position, tally,
}

// `sections` is the one copy of the run that's drawn. Links lead to sections by their positions
// among those of all the panels in turn, and `first` is where this panel's begin.
pub data Panel { run: Run, first: Size, sections: List<Section> }

// An offshore sea never folds, so it's a panel by itself.
pub fn Panel.is_offshore(self) -> Bool { @sections[0].is_offshore }

// Whether it has links to a sea that each stand for a link from every copy.
pub fn Panel.has_labeled_links(self) -> Bool {
  @run.copies() > 1 and @sections.any(section => not section.sea_links().is_empty())
}

// Whether `other` is the junction that stands in the place of `one` in the run's next copy.
spec fn is_next_copy(junctions: [Junction], run: Run, one: Int, other: Int) -> Bool {
  earlier = junctions.get(one) else return false
  later = junctions.get(other) else return false
  run.start <= earlier.section
    and later.section == earlier.section + run.period
    and later.section < run.end
    and position(junctions, one) == position(junctions, other)
}

// In the graph itself, each copy in the run is like the one before it, junction for junction.
spec fn copies_match(graph: CausalGraph, run: Run) -> Bool {
  same_sizes = every section in run.start + run.period..run.end {
    member_count(graph.junctions, section) == member_count(graph.junctions, section - run.period)
  }

  same_sizes and every one: Size {
    every other: Size {
      if is_next_copy(graph.junctions, run, one, other) { are_alike(graph, one, other) }
    }
  }
}

// How many components of one variety the panels stand for, once each is multiplied by its count.
pub spec fn multiplied_tally(panels: [Panel], variety: Variety) -> Int {
  panels.sum(panel => copy_count(panel.run) * total_tally(panel.sections, variety))
}

spec fn copy_count(run: Run) -> Int { (run.end - run.start) / run.period }

spec fn total_tally(some_sections: [Section], variety: Variety) -> Int {
  some_sections.sum(section => tally(section.shape, variety))
}

// The two are the same, except perhaps for the number of the section that a link leads to.
spec fn keeps_arm(drawn: Arm, original: Arm) -> Bool {
  drawn.far_end_sets == original.far_end_sets
    and drawn.power_leaves == original.power_leaves
    and match (drawn.far_end, original.far_end) {
      (:junction(_, one), :junction(_, other)) => one == other
      (:sea(_, one), :sea(_, other)) => one == other
      else => identical(drawn.far_end, original.far_end)
    }
}

spec fn keeps_junction(drawn: JunctionShape, original: JunctionShape) -> Bool {
  drawn.shares == original.shares
    and drawn.conflict == original.conflict
    and drawn.arms.size == original.arms.size
    and every at, arm in drawn.arms { keeps_arm(arm, original.arms[at]) }
}

spec fn keeps_shape(drawn: [JunctionShape], original: [JunctionShape]) -> Bool {
  drawn.size == original.size
    and every at, junction in drawn { keeps_junction(junction, original[at]) }
}

spec fn shows_first_copy(panel: Panel, all_sections: [Section]) -> Bool {
  panel.sections.size == panel.run.period and every offset, section in panel.sections {
    all_sections.get(panel.run.start + offset) is some(original)
      and keeps_shape(section.shape, original.shape)
  }
}

pub fn of_graph(graph: CausalGraph, is_folded: Bool) -> List<Panel> {
  // Sections fold together only when their connections and their directions match.
  claim every panel in result { copies_match(graph, panel.run) }
  claim if not is_folded {
    every panel in result { panel.run.copies() == 1 }
  }

  // No section is lost, or is in two panels.
  claim fold.covers(result.map(panel => panel.run), result.last()?.run.end else 0)
  claim every junction in graph.junctions { junction.section < (result.last()?.run.end else 0) }

  // Multiplied out, the panels have as many components of each kind and value as the graph has.
  claim every variety: Variety {
    multiplied_tally(result, variety) == sections.graph_tally(graph.links, variety)
  }

  all_sections = sections.cut(graph)
  runs = if is_folded { fold.folded(all_sections) } else { fold.unfolded(all_sections) }
  prove every run in runs { copies_match(graph, run) } by {
    repeats_match(all_sections, graph, run)
  }

  panels = from_runs(all_sections, runs)
  prove every variety: Variety {
    multiplied_tally(panels, variety) == total_tally(all_sections, variety)
  } by {
    panels_tally(panels, all_sections, all_sections.size, variety)
  }

  panels
}

fn from_runs(sections: [Section], runs: [Run]) -> List<Panel> {
  claim result.map(panel => panel.run) == runs
  claim every panel in result { shows_first_copy(panel, sections) }

  var shown_position = List<Size?>.filled(sections.size, none), shown_count: Size = 0
  for run in runs {
    for at in run.start..run.start + run.period {
      shown_position[at] = shown_count
      shown_count += 1
    }
  }

  runs.map(run => Panel {
    run,
    first: shown_position[run.start] else panic("a run's first copy is shown"),
    sections: List.filled_by(
      run.period,
      offset => shown(sections, shown_position, run, run.start + offset),
    ),
  })
}

fn shown(sections: [Section], shown_position: [Size?], run: Run, at: Size) -> Section {
  claim at < sections.size and keeps_shape(result.shape, sections[at].shape)

  here = shown_position[at] else panic("a run's first copy is shown")
  var shape = copy sections[at].shape
  for edit junction in shape {
    for edit arm in junction.arms {
      if arm.far_end is :sea(sea, far_junction) {
        arm.far_end = :sea(shown_position[sea] else panic("a sea isn't folded"), far_junction)
      }

      :junction(distance, far_junction) = arm.far_end else continue

      // A link into the next copy stands for the one that leaves the last copy.
      leaves_copy = at + distance >= run.start + run.period
      target = at + distance + if leaves_copy { run.hidden_count() } else { 0 }
      there = shown_position[target] else panic("links from outside a run end in its first copy")
      arm.far_end = :junction(there - here, far_junction)
    }
  }

  first = sections[at].names
  last = sections[at + run.hidden_count()].names
  Section {
    shape,
    names: List.filled_by(first.size, index => name_ranges(first[index], last[index])),
    is_offshore: sections[at].is_offshore,
  }
}

fn name_ranges(first: JunctionNames, last: JunctionNames) -> JunctionNames {
  JunctionNames {
    junction: name_range(first.junction, last.junction),
    arms: List.filled_by(first.arms.size, at => name_range(first.arms[at], last.arms[at])),
  }
}

fn name_range(first: Str, last: Str) -> Text {
  if first == last { first } else { "{first} … {last}" }
}
