pub fn of(real: F64, imaginary: F64) -> Complex {
  Complex { real: Wide(real), imaginary: Wide(imaginary) }
}

test "complex numbers add, subtract and multiply" {
  expect of(1.0, 2.0).plus(of(3.0, -5.0)) == of(4.0, -3.0)
  expect of(1.0, 2.0).minus(of(3.0, -5.0)) == of(-2.0, 7.0)
  expect of(1.0, 2.0).times(of(3.0, -5.0)) == of(13.0, 1.0)
  expect of(3.0, -4.0).magnitude() == 5.0
}

test "inverts a number of any size" {
  scale = each(1e-250, 1.0, 1e250)
  number = of(each(0.0, 3.0) * scale, -7.0 * scale)
  expect number.times(number.inverse()).minus(of(1.0, 0.0)).magnitude() < 1e-30
}

test "zero has no inverse" { expect not zero.inverse().magnitude().is_finite() }
