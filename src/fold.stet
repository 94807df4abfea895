// Finds the stretches of a bridge that repeat, so that each can be drawn once.
import ./sections { Section }

// The sections `start..end`, which are one or more copies of the first `period` of them.
pub data Run { start: Size, end: Size, period: Size } where 1 <= period <= end - start

pub fn Run.copies(self) -> Int { (@end - @start) / @period }

// Each section after the first copy has the connections, directions, values and conflicts of the
// one that stands in its place in the copy before.
pub spec fn repeats(sections: [Section], run: Run) -> Bool {
  run.end <= sections.size
    and (run.end - run.start) % run.period == 0
    and every at in run.start + run.period..run.end {
      sections[at].shape == sections[at - run.period].shape
    }
}

// The runs follow one another from 0 to `end`, with no gap and no overlap.
pub spec fn covers(runs: [Run], end: Int) -> Bool {
  if runs.size == 0 { return end == 0 }
  runs[0].start == 0
    and runs[runs.size - 1].end == end
    and every at in 1..runs.size { runs[at].start == runs[at - 1].end }
}

pub fn folded(sections: [Section]) -> List<Run> {
  claim every run in result { repeats(sections, run) }
  claim covers(result, sections.size)

  reaches = sections.map(section => section.reach())
  var runs = List<Run>(), start: Size = 0
  while start < sections.size {
    run = best_run(sections, reaches, start)
    runs.push(run)
    start = run.end
  }

  runs
}

pub fn unfolded(sections: [Section]) -> List<Run> {
  claim every run in result { repeats(sections, run) and run.copies() == 1 }
  claim covers(result, sections.size)

  List.filled_by(sections.size, start => Run { start, end: start + 1, period: 1 })
}

// Looks for the run from `start` that hides the most sections.
fn best_run(sections: [Section], reaches: [Size], start: Size) -> Run {
  require start < sections.size
  claim result.start == start and repeats(sections, result)

  var best = Run { start, end: start + 1, period: 1 }, reach: Size = 0
  for period in 1..=(sections.size - start) / 2 {
    // A link that jumps over a whole copy couldn't be shown once the copies are drawn as one.
    reach = max(reach, reaches[start + period - 1])
    if reach > period { continue }

    // A period this short would only divide up the stretch that's already been found.
    if period <= best.hidden_count() { continue }
    run = longest_run(sections, start, period)
    if run.hidden_count() > best.hidden_count() { best = run }
  }

  best
}

pub fn Run.hidden_count(self) -> Size { @end - @start - @period }

fn longest_run(sections: [Section], start: Size, period: Size) -> Run {
  require 1 <= period <= sections.size - start
  claim result.start == start and repeats(sections, result)

  var end = start + period
  while end < sections.size and sections[end].shape == sections[end - period].shape { end += 1 }

  Run { start, end: start + (end - start) / period * period, period }
}
