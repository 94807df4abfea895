// Complex numbers, each of which stands for the size and the phase of a swing.
import ./wide { Wide }

pub data Complex { real: Wide, imaginary: Wide }

pub const zero = Complex.of_real(Wide(0.0))

pub fn Complex.of_real(real: Wide) -> Complex { Complex { real, imaginary: Wide(0.0) } }

pub fn Complex.of_imaginary(imaginary: Wide) -> Complex { Complex { real: Wide(0.0), imaginary } }

pub fn Complex.magnitude(self) -> F64 { @real.high.hypot(@imaginary.high) }

pub fn Complex.negated(self) -> Complex {
  Complex { real: @real.negated(), imaginary: @imaginary.negated() }
}

pub fn Complex.plus(self, other: Complex) -> Complex {
  Complex { real: @real.plus(other.real), imaginary: @imaginary.plus(other.imaginary) }
}

pub fn Complex.minus(self, other: Complex) -> Complex { @plus(other.negated()) }

pub fn Complex.times(self, other: Complex) -> Complex {
  Complex {
    real: @real.times(other.real).minus(@imaginary.times(other.imaginary)),
    imaginary: @real.times(other.imaginary).plus(@imaginary.times(other.real)),
  }
}

// It's scaled to a magnitude of 1 first, so that its square can't overflow.
pub fn Complex.inverse(self) -> Complex {
  scale = Wide(@magnitude())
  (real, imaginary) = (@real.over(scale), @imaginary.over(scale))
  divisor = real.times(real).plus(imaginary.times(imaginary)).times(scale)
  Complex { real: real.over(divisor), imaginary: imaginary.over(divisor).negated() }
}
