import ./newton
import ./samples { model_of }

fn swings_of(bridge: Model, period: F64) -> List<Swing> {
  Equations(bridge).solve(wide.tau.over(Wide.as_written(period))) else panic("it has an answer")
}

test "every travel and force is as Newton's laws have it" {
  (bridge, period) = samples.in_waves(each(0..500))
  expected = newton.peaks(bridge, period)
  for at, swing in swings_of(bridge, period) {
    expect swing.stretch.magnitude().is_near(expected[at].travel, 1e-7)
    expect swing.force.magnitude().is_near(expected[at].force, 1e-7)
  }
}

test "the forces at each point balance" (seed: Size) {
  (bridge, period) = samples.in_waves(seed)
  swings = swings_of(bridge, period)
  for point in 0..bridge.points.size {
    var total = complex.zero
    for at, component in bridge.components {
      if component.point == point { total = total.plus(swings[at].force) }
      if component.other == point { total = total.minus(swings[at].force) }
    }

    expect total.magnitude() < 1e-18
  }
}

test "a spring that barely stretches still has its force" {
  (stiffness, period) = each(("1e22", 8.0), ("4e7", 100_000.0))
  bridge = model_of("mass a 1e6\nmass b 3e6\nspring k a b {stiffness}\nwave w a 4e5")
  expect swings_of(bridge, period)[2].force.magnitude().is_near(3e5, 1e-3)
}

test "there's no answer if a spring's stretch is lost in rounding" {
  bridge = model_of("mass a 1e6\nmass b 3e6\nspring k a b 1e40\nwave w a 4e5")
  expect Equations(bridge).solve(Wide(1.0)) is none
}

test "loose ends on a sea have no force at all" {
  bridge = model_of("""
    joint sea
    joint a
    joint b
    motion swell sea 0.4
    spring k sea a 7.3
    damper d a b 1e9
    damper e b sea 0.013
    """)
  expect swings_of(bridge, 7.0).all(swing => swing.force.magnitude() == 0.0)
}

test "waves that cancel move nothing" {
  bridge = model_of("mass p 3\nwave a p 0.1\nwave b p 0.7\nwave c p -0.8")
  expect swings_of(bridge, 7.0).all(swing => swing.stretch.magnitude() == 0.0)
}
