// Finds the stretches of a bridge that repeat, so that each can be drawn once.
import graph { Search, Step }
import ./extremes { Highs, Lows }
import ./sections { Section }
import ./stretches { Stretch }

// The sections `start..end`, which are one or more copies of the first `period` of them.
pub data Run { start: Size, end: Size, period: Size } where 1 <= period <= end - start

// One section that stands alone.
fn Run.single(start: Size) -> Run { Run { start, end: start + 1, period: 1 } }

pub fn Run.copies(self) -> Int { (@end - @start) / @period }

pub fn Run.hidden_count(self) -> Size { @end - @start - @period }

// Each section after the first copy has the connections, directions, values and conflicts of the
// one that stands in its place in the copy before.
pub spec fn repeats(sections: [Section], run: Run) -> Bool {
  run.end <= sections.size
    and (run.end - run.start) % run.period == 0
    and every at in run.start + run.period..run.end {
      sections[at].shape == sections[at - run.period].shape
    }
}

// The runs follow one another from 0 to `end`, with no gap and no overlap.
pub spec fn covers(runs: [Run], end: Int) -> Bool {
  if runs.size == 0 { return end == 0 }
  runs[0].start == 0
    and runs[runs.size - 1].end == end
    and every at in 1..runs.size { runs[at].start == runs[at - 1].end }
}

// A stretch that can be folded. It ends at `end`, and repeats a pattern of `pattern` sections. A
// copy has to be a whole number of those, and at least `shortest` sections.
type Foldable { end: Size, pattern: Size, shortest: Size }

// The runs that a picture is drawn with.
pub fn folded(sections: [Section]) -> List<Run> {
  claim every run in result { repeats(sections, run) }
  claim covers(result, sections.size)

  foldings(sections).fewest
}

// There are two searches for folds. The `short` one keeps to short copies, and the `fewest` one
// tries copies of any length, so that it leaves the fewest sections to draw.
//
// That doesn't make the first one needless, for two reasons:
// - Short copies are the easier to read, so its folds are the ones drawn whenever they tie.
// - berths.stet tries only a few places for the seas, and chooses each trial by the folds of those
//   before. Better folds along the way can lead it to a longer picture, so it follows both.
pub type FoldSearch = short | fewest

// What each search makes of the same sections. If they tie, both have the short copies.
pub data Foldings { short: List<Run>, fewest: List<Run> }

pub fn Foldings.by(self, search: FoldSearch) -> [Run] {
  match search {
    :short => @short
    :fewest => @fewest
  }
}

pub fn foldings(sections: [Section]) -> Foldings {
  claim every run in result.fewest { repeats(sections, run) }
  claim covers(result.fewest, sections.size)

  foldables = foldables_of(sections)
  short = runs_of(sections, short_periods(foldables))
  fewest = runs_of(sections, fewest_periods(foldables))
  Foldings { short, fewest: if drawn_count(fewest) < drawn_count(short) { fewest } else { short } }
}

pub fn drawn_count(runs: [Run]) -> Int { runs.sum(run => run.period) }

pub fn unfolded(sections: [Section]) -> List<Run> {
  claim every run in result { repeats(sections, run) and run.copies() == 1 }
  claim covers(result, sections.size)

  List.filled_by(sections.size, start => Run.single(start))
}

// For each section, the stretches in which a fold can begin there, shortest pattern first.
fn foldables_of(sections: [Section]) -> List<List<Foldable>> {
  // A shape holds floats, so it can't be a key, but its text can.
  var numbers = Map<Text, Size>(), row = List<Size>()
  for section in sections { row.push(numbers.get_or_insert("{section.shape}", row.size)) }

  var found = stretches.of(row).sorted_by(stretch => stretch.start)
  var foldables = List.filled(sections.size, List<Foldable>()), reaches = Highs()

  // This goes backward, so that the latest reaches are those of a stretch's first pattern.
  for start, section in reverse sections {
    reaches.push(section.reach())
    while found.last()?.start == start and found.pop() is some(Stretch { end, period, .. }) {
      // A link that jumps over a whole copy couldn't be shown once the copies are drawn as one.
      shortest = max(reaches.greatest_of_last(period), 1).round_up(period)
      for at in start..=end - 2 * shortest {
        foldables[at].push(Foldable { end, pattern: period, shortest })
      }
    }
  }

  for edit here in foldables { here.sort_by(foldable => foldable.pattern) }
  foldables
}

// The fold that begins at `start`, and takes all of the copies that follow it.
fn Foldable.run(self, start: Size, period: Size) -> Run {
  Run { start, end: @end - (@end - start) % period, period }
}

// What a search proposes: for each section, the period of the fold to take if a run begins there,
// or none if that section is to stand alone.
type Proposal = List<Size?>

// The `short` search. It finds a shortest path from one end of the bridge to the other, on which
// each of `short_runs` is a step that costs its period.
fn short_periods(foldables: [List<Foldable>]) -> Proposal {
  var search = Search.new(foldables.size + 1)
  var best_ending_at = List<Run?>.filled(foldables.size + 1, none)
  search.start([Step { to: 0, cost: 0 }])
  while search.next() is some((start, drawn)) and start < foldables.size {
    for run in short_runs(start, foldables[start]) {
      _ = search.relax(Step { to: run.end, cost: u32(run.period) })

      // The later of two equal paths wins, so that spare sections come after a fold.
      if search.paths.cost(run.end) == drawn + run.period { best_ending_at[run.end] = run }
    }
  }

  var periods = List<Size?>.filled(foldables.size, none), end: Size = foldables.size
  while end > 0 {
    run = best_ending_at[end] else panic("each step of the path is a run")
    if run.copies() > 1 { periods[run.start] = run.period }
    end = run.start
  }

  periods
}

// The section at `start` by itself, and then the folds with short copies that can begin there.
fn short_runs(start: Size, foldables: [Foldable]) -> List<Run> {
  var runs: List<Run> = [Run.single(start)]
  for foldable in foldables {
    var period = foldable.shortest
    while start + 2 * period <= foldable.end {
      // A longer copy is tried only if it's longer than all that the last fold hides.
      if period <= runs[runs.size - 1].hidden_count() { break }
      runs.push(foldable.run(start, period))
      period += foldable.pattern
    }
  }

  runs
}

// The `fewest` search. A longer copy may leave fewer sections over, or end just where another fold
// can begin, but there are too many lengths to make each a step of a path. So this works back from
// the end of the bridge, with the fewest sections that can be drawn from each later one on. Those
// tell it when a copy is too long to pay.
fn fewest_periods(foldables: [List<Foldable>]) -> Proposal {
  var periods = List<Size?>.filled(foldables.size, none)
  var fewest_from = List.filled(foldables.size + 1, 0), lows = Lows()
  for start, here in reverse foldables {
    lows.push(fewest_from[start + 1])
    var fewest = 1 + fewest_from[start + 1]
    for foldable in here {
      // Wherever in its stretch a fold ends, at least this many sections are drawn after it.
      least_after = lows.least_of_last(foldable.end - start)
      var period = foldable.shortest
      while start + 2 * period <= foldable.end and period + least_after <= fewest {
        drawn = period + fewest_from[foldable.run(start, period).end]

        // A fold wins a tie with a single section, so that spare sections come after it.
        if drawn < fewest or (drawn == fewest and periods[start] is none) {
          fewest = drawn
          periods[start] = period
        }

        period += foldable.pattern
      }
    }

    fewest_from[start] = fewest
  }

  periods
}

// Folds the sections with these periods. The copies are matched afresh, so whatever a search
// proposes, only like sections fold.
fn runs_of(sections: [Section], periods: Proposal) -> List<Run> {
  claim every run in result { repeats(sections, run) }
  claim covers(result, sections.size)

  var runs = List<Run>(), start: Size = 0
  while start < sections.size {
    run = match periods[start] {
      some(period) => longest_run(sections, start, period)
      none => Run.single(start)
    }

    runs.push(run)
    start = run.end
  }

  runs
}

fn longest_run(sections: [Section], start: Size, period: Size) -> Run {
  require 1 <= period <= sections.size - start
  claim result.start == start and repeats(sections, result)

  var end = start + period
  while end < sections.size and sections[end].shape == sections[end - period].shape { end += 1 }

  Run { start, end: start + (end - start) / period * period, period }
}
