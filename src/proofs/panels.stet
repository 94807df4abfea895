// Carries what the search for folds knows about shapes over to the graph, and to the panels.
part of panels

proof fn repeats_match(all_sections: [Section], graph: CausalGraph, run: Run) {
  require every at in 0..graph.junctions.size { is_described(all_sections, graph, at) }
  require every at, section in all_sections {
    section.shape.size == member_count(graph.junctions, at)
  }

  require fold.repeats(all_sections, run)
  claim copies_match(graph, run)

  prove every one: Size {
    every other: Size {
      if is_next_copy(graph.junctions, run, one, other) { are_alike(graph, one, other) }
    }
  } by {
    sections.equal_shapes_are_alike(all_sections, graph, one, other)
  }
}

// Two lists of arms lead to the same components, position by position.
spec fn lead_alike(one: [Arm], other: [Arm], variety: Variety) -> Bool {
  one.size == other.size
    and every at, arm in one { leads_to(arm, variety) == leads_to(other[at], variety) }
}

proof fn same_tally(one: [JunctionShape], other: [JunctionShape], variety: Variety) {
  require one.size == other.size
  require every at, junction in one { lead_alike(junction.arms, other[at].arms, variety) }
  claim tally(one, variety) == tally(other, variety)

  if one.size > 0 {
    last = one.size - 1
    same_tally(one[..last], other[..last], variety)
  }
}

// Any stretch of a run that's one copy long has the first copy's tally.
proof fn window_tally(all_sections: [Section], run: Run, from: Int, variety: Variety) {
  require fold.repeats(all_sections, run), run.start <= from <= run.end - run.period
  decreases from - run.start
  claim total_tally(all_sections[from..from + run.period], variety)
    == total_tally(all_sections[run.start..run.start + run.period], variety)

  if from > run.start {
    window_tally(all_sections, run, from - 1, variety)
    same_tally(all_sections[from - 1 + run.period].shape, all_sections[from - 1].shape, variety)
  }
}

proof fn copies_tally(all_sections: [Section], run: Run, count: Int, variety: Variety) {
  require fold.repeats(all_sections, run), 0 <= count, run.start + count * run.period <= run.end
  decreases count
  claim total_tally(all_sections[run.start..run.start + count * run.period], variety)
    == count * total_tally(all_sections[run.start..run.start + run.period], variety)

  if count > 0 {
    copies_tally(all_sections, run, count - 1, variety)
    window_tally(all_sections, run, run.start + (count - 1) * run.period, variety)
  }
}

// A panel has the tally of the sections that it shows.
proof fn shown_tally(panel: Panel, all_sections: [Section], count: Int, variety: Variety) {
  require shows_first_copy(panel, all_sections), 0 <= count <= panel.run.period
  require panel.run.end <= all_sections.size
  decreases count
  claim total_tally(panel.sections[..count], variety)
    == total_tally(all_sections[panel.run.start..panel.run.start + count], variety)

  if count > 0 {
    shown_tally(panel, all_sections, count - 1, variety)
    same_tally(
      panel.sections[count - 1].shape,
      all_sections[panel.run.start + count - 1].shape,
      variety,
    )
  }
}

proof fn panels_tally(panels: [Panel], all_sections: [Section], end: Int, variety: Variety) {
  require fold.covers(panels.map(panel => panel.run), end), 0 <= end <= all_sections.size
  require every panel in panels {
    fold.repeats(all_sections, panel.run) and shows_first_copy(panel, all_sections)
  }

  claim multiplied_tally(panels, variety) == total_tally(all_sections[..end], variety)

  if panels.last() is some(last) {
    panels_tally(panels[..panels.size - 1], all_sections, last.run.start, variety)
    copies_tally(all_sections, last.run, copy_count(last.run), variety)
    shown_tally(last, all_sections, last.run.period, variety)
  }
}
