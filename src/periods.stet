// The periods that `--response` asks for, in exact decimals.

pub type Seconds = Decimal(3)
pub type Period = Seconds where 0.001 <= it <= 100_000

pub type Periods = one(Period)

pub Periods is Shown, FromText {
  misfit = "must be a plain decimal from 0.001 to 100000, with at most three places"

  fn text(self) -> Text {
    match self {
      :one(period) => "{period}"
    }
  }

  fn read(text: Str) -> Periods? { :one(try read_period(text)) }
}

fn read_period(word: Str) -> Period? {
  (whole, places) = word.cut('.')
  if not is_digits(whole) { return none }
  if places is some(digits) and (not is_digits(digits) or digits.size > 3) { return none }
  Period.of(try Seconds.read(word))
}

fn is_digits(word: Str) -> Bool {
  not word.is_empty() and word.bytes.all(byte => byte.is_digit())
}
