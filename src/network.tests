import random

fn real(value: F64) -> Complex { Complex.of_real(Wide(value)) }

fn any_complex(edit rng: random.Rng) -> Complex {
  Complex { real: Wide(rng.normal()), imaginary: Wide(rng.normal()) }
}

test "finds the displacements that some loads were worked out from" (seed: Size) {
  var rng = random.new(seed), pairs = List<(Size, Size)>()
  count = rng.between(1, 20)
  for _ in 0..rng.below(3 * count) {
    (one, other) = (rng.below(count), rng.below(count))
    if one != other { pairs.push((one, other)) }
  }

  plan = Plan(count, pairs)
  moved = List.filled_by(count, _ => any_complex(edit rng))
  var network = Network(plan), loads = List<Complex>()
  for body in 0..count {
    stiffness = any_complex(edit rng)
    network.tie_down(body, stiffness)
    loads.push(stiffness.times(moved[body]))
  }

  for (one, other) in pairs {
    stiffness = any_complex(edit rng)
    network.join(one, other, stiffness)
    force = stiffness.times(moved[one].minus(moved[other]))
    loads[one] = loads[one].plus(force)
    loads[other] = loads[other].minus(force)
  }

  for body, found in reduce(network).displacements(loads) {
    expect found.minus(moved[body]).magnitude() < 1e-20
  }
}

test "a body whose stiffnesses cancel exactly holds its neighbor still" {
  plan = Plan(2, [(0, 1)])
  var network = Network(plan)
  network.join(0, 1, real(4.0))
  network.tie_down(0, real(-4.0))
  network.tie_down(1, real(1.0))
  moved = reduce(network).displacements([real(0.0), real(8.0)])
  expect moved[0].minus(real(-2.0)).magnitude() < 1e-16 and moved[1].magnitude() < 1e-16
}

test "a deck that's stayed from one tower gains no links" {
  var pairs = List<(Size, Size)>()
  for pontoon in 1..=200 {
    pairs.push((0, pontoon))
    if pontoon > 1 { pairs.push((pontoon - 1, pontoon)) }
  }

  expect Plan(201, pairs).neighbors.targets.size == pairs.size
}
