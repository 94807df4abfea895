// Turns runs of sections into the panels that are drawn: one copy of each run, labeled for all the
// copies, and linked as if the others had been cut out of the bridge.
import ./causality { CausalGraph }
import ./fold { Run }
import ./sections { JunctionNames, Section }

pub data Panel { sections: List<Section>, copies: Int }

pub fn of_graph(graph: CausalGraph, is_folded: Bool) -> List<Panel> {
  all_sections = sections.cut(graph)
  runs = if is_folded { fold.folded(all_sections) } else { fold.unfolded(all_sections) }
  from_runs(all_sections, runs)
}

fn from_runs(sections: [Section], runs: [Run]) -> List<Panel> {
  var shown_position = List<Size?>.filled(sections.size, none), shown_count: Size = 0
  for run in runs {
    for at in run.start..run.start + run.period {
      shown_position[at] = shown_count
      shown_count += 1
    }
  }

  runs.map(run => Panel {
    sections: List.filled_by(
      run.period,
      offset => shown(sections, shown_position, run, run.start + offset),
    ),
    copies: run.copies(),
  })
}

fn shown(sections: [Section], shown_position: [Size?], run: Run, at: Size) -> Section {
  here = shown_position[at] else panic("a run's first copy is shown")
  var shape = copy sections[at].shape
  for edit junction in shape {
    for edit arm in junction.arms {
      :junction(distance, far_junction) = arm.far_end else continue

      // A link into the next copy stands for the one that leaves the last copy.
      leaves_copy = at + distance >= run.start + run.period
      target = at + distance + if leaves_copy { run.hidden_count() } else { 0 }
      there = shown_position[target] else panic("links from outside a run end in its first copy")
      arm.far_end = :junction(there - here, far_junction)
    }
  }

  first = sections[at].names
  last = sections[at + run.hidden_count()].names
  Section {
    shape,
    names: List.filled_by(first.size, index => name_ranges(first[index], last[index])),
  }
}

fn name_ranges(first: JunctionNames, last: JunctionNames) -> JunctionNames {
  JunctionNames {
    junction: name_range(first.junction, last.junction),
    arms: List.filled_by(first.arms.size, at => name_range(first.arms[at], last.arms[at])),
  }
}

fn name_range(first: Str, last: Str) -> Text {
  if first == last { first } else { "{first} … {last}" }
}
