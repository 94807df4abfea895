// Numbers with about 31 significant digits. Each is the sum of two F64s, which is often called
// double-double arithmetic. One that overflows isn't finite, and nor is any that's made from it.

// `high` is the nearest F64, and `low` is what that leaves out.
pub type Wide { pub readonly high: F64, low: F64 }

pub const tau = Wide { high: 6.283185307179586, low: 2.4492935982947064e-16 }

pub fn Wide.new(value: F64) -> Wide { Wide { high: value, low: 0.0 } }

// The decimal that a finite value prints as, so that 0.1 is a tenth, and not the F64 nearest to it.
pub fn Wide.as_written(value: F64) -> Wide {
  (digits, exponent) = value.decimal_digits() else panic("the value is finite")
  billions = exact_product(F64(digits / 1_000_000_000), 1e9)
  var number = billions.plus(Wide(F64(digits % 1_000_000_000)))
  for _ in 0..exponent.abs() {
    number = if exponent > 0 { number.times(Wide(10.0)) } else { number.over(Wide(10.0)) }
  }

  number
}

fn exact_sum(one: F64, other: F64) -> Wide {
  high = one + other
  from_other = high - one
  Wide { high, low: (one - (high - from_other)) + (other - from_other) }
}

fn exact_product(one: F64, other: F64) -> Wide {
  high = one * other
  Wide { high, low: one.mul_add(other, -high) }
}

pub fn Wide.negated(self) -> Wide { Wide { high: -@high, low: -@low } }

pub fn Wide.plus(self, other: Wide) -> Wide {
  highs = exact_sum(@high, other.high)
  lows = exact_sum(@low, other.low)
  most = exact_sum(highs.high, highs.low + lows.high)
  exact_sum(most.high, most.low + lows.low)
}

pub fn Wide.minus(self, other: Wide) -> Wide { @plus(other.negated()) }

pub fn Wide.times(self, other: Wide) -> Wide {
  highs = exact_product(@high, other.high)
  exact_sum(highs.high, highs.low + (@high * other.low + @low * other.high))
}

pub fn Wide.over(self, divisor: Wide) -> Wide {
  estimate = @high / divisor.high
  remainder = @minus(divisor.times(Wide(estimate)))
  exact_sum(estimate, remainder.high / divisor.high)
}
