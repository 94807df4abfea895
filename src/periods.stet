// The periods that `--response` asks for, in exact decimals.

pub type Seconds = Decimal(3)
pub type Period = Seconds where 0.001 <= it <= 100_000
