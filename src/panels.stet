// Turns runs of sections into the panels that are drawn: one copy of each run, labeled for all the
// copies, and linked as if the others had been cut out of the bridge.
import ./bond_graph { Junction }
import ./causality { CausalGraph }
import ./fold { Run }
import ./sections { JunctionNames, Section, are_alike, is_described, member_count, position }

// `sections` is the one copy of the run that's drawn.
pub data Panel { run: Run, sections: List<Section> }

// Whether `other` is the junction that stands in the place of `one` in the run's next copy.
spec fn is_next_copy(junctions: [Junction], run: Run, one: Int, other: Int) -> Bool {
  earlier = junctions.get(one) else return false
  later = junctions.get(other) else return false
  run.start <= earlier.section
    and later.section == earlier.section + run.period
    and later.section < run.end
    and position(junctions, one) == position(junctions, other)
}

// In the graph itself, each copy in the run is like the one before it, junction for junction.
spec fn copies_match(graph: CausalGraph, run: Run) -> Bool {
  same_sizes = every section in run.start + run.period..run.end {
    member_count(graph.junctions, section) == member_count(graph.junctions, section - run.period)
  }

  same_sizes and every one: Size {
    every other: Size {
      if is_next_copy(graph.junctions, run, one, other) { are_alike(graph, one, other) }
    }
  }
}

proof fn repeats_match(all_sections: [Section], graph: CausalGraph, run: Run) {
  require every at in 0..graph.junctions.size { is_described(all_sections, graph, at) }
  require every at, section in all_sections {
    section.shape.size == member_count(graph.junctions, at)
  }

  require fold.repeats(all_sections, run)
  claim copies_match(graph, run)

  prove every one: Size {
    every other: Size {
      if is_next_copy(graph.junctions, run, one, other) { are_alike(graph, one, other) }
    }
  } by {
    sections.equal_shapes_are_alike(all_sections, graph, one, other)
  }
}

pub fn of_graph(graph: CausalGraph, is_folded: Bool) -> List<Panel> {
  // Sections fold together only when their connections and their directions match.
  claim every panel in result { copies_match(graph, panel.run) }
  claim if not is_folded {
    every panel in result { panel.run.copies() == 1 }
  }

  // No section is lost, or is in two panels.
  claim fold.covers(result.map(panel => panel.run), result.last()?.run.end else 0)
  claim every junction in graph.junctions { junction.section < (result.last()?.run.end else 0) }

  all_sections = sections.cut(graph)
  runs = if is_folded { fold.folded(all_sections) } else { fold.unfolded(all_sections) }
  prove every run in runs { copies_match(graph, run) } by {
    repeats_match(all_sections, graph, run)
  }

  from_runs(all_sections, runs)
}

fn from_runs(sections: [Section], runs: [Run]) -> List<Panel> {
  claim result.map(panel => panel.run) == runs

  var shown_position = List<Size?>.filled(sections.size, none), shown_count: Size = 0
  for run in runs {
    for at in run.start..run.start + run.period {
      shown_position[at] = shown_count
      shown_count += 1
    }
  }

  runs.map(run => Panel {
    run,
    sections: List.filled_by(
      run.period,
      offset => shown(sections, shown_position, run, run.start + offset),
    ),
  })
}

fn shown(sections: [Section], shown_position: [Size?], run: Run, at: Size) -> Section {
  here = shown_position[at] else panic("a run's first copy is shown")
  var shape = copy sections[at].shape
  for edit junction in shape {
    for edit arm in junction.arms {
      :junction(distance, far_junction) = arm.far_end else continue

      // A link into the next copy stands for the one that leaves the last copy.
      leaves_copy = at + distance >= run.start + run.period
      target = at + distance + if leaves_copy { run.hidden_count() } else { 0 }
      there = shown_position[target] else panic("links from outside a run end in its first copy")
      arm.far_end = :junction(there - here, far_junction)
    }
  }

  first = sections[at].names
  last = sections[at + run.hidden_count()].names
  Section {
    shape,
    names: List.filled_by(first.size, index => name_ranges(first[index], last[index])),
  }
}

fn name_ranges(first: JunctionNames, last: JunctionNames) -> JunctionNames {
  JunctionNames {
    junction: name_range(first.junction, last.junction),
    arms: List.filled_by(first.arms.size, at => name_range(first.arms[at], last.arms[at])),
  }
}

fn name_range(first: Str, last: Str) -> Text {
  if first == last { first } else { "{first} … {last}" }
}
