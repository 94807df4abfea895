// The periods that `--response` asks for, in exact decimals.

pub type Seconds = Decimal(3)
pub type Period = Seconds where 0.001 <= it <= 100_000

const max_periods = 10_000

pub data Sweep { first: Period, last: Period, step: Period }
  where first <= last and last.units - first.units < max_periods * step.units

pub type Periods = one(Period) | sweep(Sweep)

pub Periods is Shown, FromText {
  misfit = "must be PERIOD, or FIRST:LAST:STEP counting up through at most 10,000 periods, "
    + "in plain decimals from 0.001 to 100000 with at most three places"

  fn text(self) -> Text {
    match self {
      :one(period) => "{period}"
      :sweep(sweep) => "{sweep.first}:{sweep.last}:{sweep.step}"
    }
  }

  fn read(text: Str) -> Periods? {
    [first, last, step] = text.split(':').list() else return :one(try read_period(text))
    :sweep(try Sweep.of(try read_period(first), try read_period(last), try read_period(step)))
  }
}

fn Sweep.of(first: Period, last: Period, step: Period) -> Sweep? {
  if last < first or (last.units - first.units) / step.units >= max_periods { return none }
  Sweep { first, last, step }
}

pub fn Sweep.periods(self) -> List<Period> {
  // They go up from the first by exact steps, and stop only where one more would pass the last.
  claim every at, period in result { period.units == @first.units + at * @step.units }
  claim every period in result { @first <= period <= @last }
  claim @first.units + result.size * @step.units > @last.units
  claim 1 <= result.size <= 10_000

  List.filled_by((@last.units - @first.units) / @step.units + 1, at => @first + @step * at)
}

fn read_period(word: Str) -> Period? {
  (whole, places) = word.cut('.')
  if not is_digits(whole) { return none }
  if places is some(digits) and (not is_digits(digits) or digits.size > 3) { return none }
  Period.of(try Seconds.read(word))
}

fn is_digits(word: Str) -> Bool {
  not word.is_empty() and word.bytes.all(byte => byte.is_digit())
}
