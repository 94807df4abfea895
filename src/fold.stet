// Finds the stretches of a bridge that repeat, so that each can be drawn once.
import graph { Search, Step }
import ./sections { Section }

// The sections `start..end`, which are one or more copies of the first `period` of them.
pub data Run { start: Size, end: Size, period: Size } where 1 <= period <= end - start

pub fn Run.copies(self) -> Int { (@end - @start) / @period }

// Each section after the first copy has the connections, directions, values and conflicts of the
// one that stands in its place in the copy before.
pub spec fn repeats(sections: [Section], run: Run) -> Bool {
  run.end <= sections.size
    and (run.end - run.start) % run.period == 0
    and every at in run.start + run.period..run.end {
      sections[at].shape == sections[at - run.period].shape
    }
}

// The runs follow one another from 0 to `end`, with no gap and no overlap.
pub spec fn covers(runs: [Run], end: Int) -> Bool {
  if runs.size == 0 { return end == 0 }
  runs[0].start == 0
    and runs[runs.size - 1].end == end
    and every at in 1..runs.size { runs[at].start == runs[at - 1].end }
}

// Chooses the runs that leave the fewest sections to draw. That's a shortest path from one end of
// the bridge to the other, on which each run is a step that costs its period.
pub fn folded(sections: [Section]) -> List<Run> {
  claim every run in result { repeats(sections, run) }
  claim covers(result, sections.size)

  reaches = sections.map(section => section.reach())
  last_alike = last_alike_of(sections)
  var search = Search.new(sections.size + 1)
  var best_ending_at = List<Run?>.filled(sections.size + 1, none)
  search.start([Step { to: 0, cost: 0 }])
  while search.next() is some((start, drawn)) and start < sections.size {
    invariant every end, best in best_ending_at {
      if best is some(run) { run.end == end and repeats(sections, run) }
    }

    for run in runs_from(sections, reaches, start, last_alike[start]) {
      _ = search.relax(Step { to: run.end, cost: u32(run.period) })

      // The later of two equal paths wins, so that spare sections come after a fold.
      if search.paths.cost(run.end) == drawn + run.period { best_ending_at[run.end] = run }
    }
  }

  var runs = List<Run>(), end: Size = sections.size
  while end > 0 {
    invariant end == (runs.last()?.start else sections.size)
    invariant runs.size == 0 or runs[0].end == sections.size
    invariant every at in 1..runs.size { runs[at].end == runs[at - 1].start }

    run = best_ending_at[end] else panic("each step of the path is a run")
    runs.push(run)
    end = run.start
  }

  runs.reversed()
}

pub fn unfolded(sections: [Section]) -> List<Run> {
  claim every run in result { repeats(sections, run) and run.copies() == 1 }
  claim covers(result, sections.size)

  List.filled_by(sections.size, start => Run { start, end: start + 1, period: 1 })
}

// For each section, the position of the last one that has its shape.
fn last_alike_of(sections: [Section]) -> List<Size> {
  // A shape holds floats, so it can't be a key, but its text can.
  var last = Map<Text, Size>(), found = List<Size>()
  for at, section in reverse sections { found.push(last.get_or_insert("{section.shape}", at)) }
  found.reversed()
}

// The section at `start` by itself, and then each fold that can begin there, shortest first.
// A second copy can't begin after `last_alike`.
fn runs_from(sections: [Section], reaches: [Size], start: Size, last_alike: Size) -> List<Run> {
  require start < sections.size
  claim every run in result { repeats(sections, run) }

  var runs: List<Run> = [Run { start, end: start + 1, period: 1 }]
  var reach: Size = 0, most_hidden: Size = 0
  for period in 1..=min(last_alike - start, (sections.size - start) / 2) {
    // A link that jumps over a whole copy couldn't be shown once the copies are drawn as one.
    reach = max(reach, reaches[start + period - 1])
    if reach > period { continue }

    // A period this short would only divide up the stretch that's already been found.
    if period <= most_hidden { continue }
    run = longest_run(sections, start, period)
    if run.copies() > 1 {
      runs.push(run)
      most_hidden = run.hidden_count()
    }
  }

  runs
}

pub fn Run.hidden_count(self) -> Size { @end - @start - @period }

fn longest_run(sections: [Section], start: Size, period: Size) -> Run {
  require 1 <= period <= sections.size - start
  claim result.start == start and repeats(sections, result)

  var end = start + period
  while end < sections.size and sections[end].shape == sections[end - period].shape { end += 1 }

  Run { start, end: start + (end - start) / period * period, period }
}
