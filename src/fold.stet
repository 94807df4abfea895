// Finds the stretches of a bridge that repeat, so that each can be drawn once.
import graph { Search, Step }
import ./lows { Lows }
import ./sections { Section }
import ./stretches { Stretch }

// The sections `start..end`, which are one or more copies of the first `period` of them.
pub data Run { start: Size, end: Size, period: Size } where 1 <= period <= end - start

pub fn Run.copies(self) -> Int { (@end - @start) / @period }

// Each section after the first copy has the connections, directions, values and conflicts of the
// one that stands in its place in the copy before.
pub spec fn repeats(sections: [Section], run: Run) -> Bool {
  run.end <= sections.size
    and (run.end - run.start) % run.period == 0
    and every at in run.start + run.period..run.end {
      sections[at].shape == sections[at - run.period].shape
    }
}

// The runs follow one another from 0 to `end`, with no gap and no overlap.
pub spec fn covers(runs: [Run], end: Int) -> Bool {
  if runs.size == 0 { return end == 0 }
  runs[0].start == 0
    and runs[runs.size - 1].end == end
    and every at in 1..runs.size { runs[at].start == runs[at - 1].end }
}

// A stretch that can be folded. It ends at `end`, and repeats a pattern of `pattern` sections. A
// copy has to be a whole number of those, and at least `shortest` sections.
type Foldable { end: Size, pattern: Size, shortest: Size }

// Chooses the runs that leave the fewest sections to draw.
pub fn folded(sections: [Section]) -> List<Run> {
  claim every run in result { repeats(sections, run) }
  claim covers(result, sections.size)

  runs_of(sections, short_periods(foldables_of(sections)))
}

pub fn unfolded(sections: [Section]) -> List<Run> {
  claim every run in result { repeats(sections, run) and run.copies() == 1 }
  claim covers(result, sections.size)

  List.filled_by(sections.size, start => Run { start, end: start + 1, period: 1 })
}

// For each section, the stretches in which a fold can begin there, shortest pattern first.
fn foldables_of(sections: [Section]) -> List<List<Foldable>> {
  // A shape holds floats, so it can't be a key, but its text can.
  var numbers = Map<Text, Size>(), row = List<Size>()
  for section in sections { row.push(numbers.get_or_insert("{section.shape}", row.size)) }

  var found = stretches.of(row).sorted_by(stretch => stretch.start)
  var foldables = List.filled(sections.size, List<Foldable>()), negated_reaches = Lows()
  for start, section in reverse sections {
    negated_reaches.push(-section.reach())
    while found.last()?.start == start and found.pop() is some(Stretch { end, period, .. }) {
      // A link that jumps over a whole copy couldn't be shown once the copies are drawn as one.
      shortest = max(-negated_reaches.least_of_last(period), 1).round_up(period)
      for at in start..=end - 2 * shortest {
        foldables[at].push(Foldable { end, pattern: period, shortest })
      }
    }
  }

  for edit here in foldables { here.sort_by(foldable => foldable.pattern) }
  foldables
}

// The fold that begins at `start`, and takes all of the copies that follow it.
fn Foldable.run(self, start: Size, period: Size) -> Run {
  Run { start, end: @end - (@end - start) % period, period }
}

// Returns the period of the fold that begins at each section, if one does. That's a shortest path
// from one end of the bridge to the other, on which each run is a step that costs its period.
fn short_periods(foldables: [List<Foldable>]) -> List<Size?> {
  var search = Search.new(foldables.size + 1)
  var best_ending_at = List<Run?>.filled(foldables.size + 1, none)
  search.start([Step { to: 0, cost: 0 }])
  while search.next() is some((start, drawn)) and start < foldables.size {
    for run in short_runs(start, foldables[start]) {
      _ = search.relax(Step { to: run.end, cost: u32(run.period) })

      // The later of two equal paths wins, so that spare sections come after a fold.
      if search.paths.cost(run.end) == drawn + run.period { best_ending_at[run.end] = run }
    }
  }

  var periods = List<Size?>.filled(foldables.size, none), end: Size = foldables.size
  while end > 0 {
    run = best_ending_at[end] else panic("each step of the path is a run")
    if run.copies() > 1 { periods[run.start] = run.period }
    end = run.start
  }

  periods
}

// The section at `start` by itself, and then each fold that can begin there, shortest first.
fn short_runs(start: Size, foldables: [Foldable]) -> List<Run> {
  var runs: List<Run> = [Run { start, end: start + 1, period: 1 }]
  for foldable in foldables {
    var period = foldable.shortest
    while start + 2 * period <= foldable.end {
      // A period this short would only divide up the stretch that's already been found.
      if period <= runs[runs.size - 1].hidden_count() { break }
      runs.push(foldable.run(start, period))
      period += foldable.pattern
    }
  }

  runs
}

// Folds the sections with these periods. The copies are matched afresh, so whatever a search
// proposes, only like sections fold.
fn runs_of(sections: [Section], periods: [Size?]) -> List<Run> {
  claim every run in result { repeats(sections, run) }
  claim covers(result, sections.size)

  var runs = List<Run>(), start: Size = 0
  while start < sections.size {
    invariant covers(runs, start) and start <= sections.size

    run = if periods[start] is some(period) {
      longest_run(sections, start, period)
    } else {
      Run { start, end: start + 1, period: 1 }
    }

    runs.push(run)
    start = run.end
  }

  runs
}

pub fn Run.hidden_count(self) -> Size { @end - @start - @period }

fn longest_run(sections: [Section], start: Size, period: Size) -> Run {
  require 1 <= period <= sections.size - start
  claim result.start == start and repeats(sections, result)

  var end = start + period
  while end < sections.size and sections[end].shape == sections[end - period].shape { end += 1 }

  Run { start, end: start + (end - start) / period * period, period }
}
