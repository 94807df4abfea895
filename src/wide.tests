import random

fn is_near(one: Wide, other: Wide) -> Bool {
  one.minus(other).high.abs() <= 1e-30 * other.high.abs()
}

test "a Wide keeps digits that an F64 loses" {
  expect Wide(1e25).plus(Wide(3.0)).minus(Wide(1e25)) == Wide(3.0)
  expect Wide(1e15 + 1.0).times(Wide(1e15 - 1.0)).minus(Wide(1e15).times(Wide(1e15))) == Wide(-1.0)
}

test "takes a value as the decimal that was written" {
  expect is_near(Wide.as_written(0.1).plus(Wide.as_written(0.2)), Wide(3.0).over(Wide(10.0)))
  expect is_near(Wide.as_written(-986960.4401089358).times(Wide(1e10)), Wide(-9869604401089358.0))
  expect is_near(Wide.as_written(1e30), Wide(1e15).times(Wide(1e15)))
  expect Wide.as_written(0.0) == Wide(0.0)
  extreme = each(1.7e308, 2.5e-300)
  expect Wide.as_written(extreme).high == extreme
}

test "tau has the digits of 6.28318530717958 647692528676655 9" {
  rest = tau.times(Wide(1e14)).minus(Wide(628318530717958.0))
  expect rest.high.is_near(0.647692528676655_9, 1e-15)
}

test "dividing undoes multiplying" (seed: Size) {
  var rng = random.new(seed)
  one = Wide.as_written(rng.normal())
  other = Wide.as_written(rng.normal() * 1e9)
  expect is_near(one.times(other).over(other), one)
}
