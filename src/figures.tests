import ./newton
import ./samples { model_of }

fn measured_at(text: Str, period: Period) -> Measured? {
  bridge = model_of(text)
  measure(bridge, Equations(bridge), period)
}

fn travels_at(text: Str, period: Period) -> Text {
  found = measured_at(text, period) else return "refused"
  found.components.map(figures => printed(figures.travel, found.floors.travel)).join(" ")
}

test printed {
  0.15194, 0.0   => "1.519e-1"
  1.1866, 0.0    => "1.187e0"
  -11_770.0, 1.0 => "-1.177e4"
  9.9996, 0.0    => "1.000e1"
  12_345.0, 0.0  => "1.234e4"
  2.5e-120, 0.0  => "2.500e-120"
  -0.0, 0.0      => "0"
  -0.9e-9, 1e-9  => "0"
  1e-9, 1e-9     => "1.000e-9"
}

test "each power is as Newton's laws have it, and the sources supply what's lost" {
  (bridge, seconds) = samples.in_waves(each(500..800))
  found = measured_sample(bridge, seconds)
  var supplied = 0.0
  for at, expected in newton.peaks(bridge, seconds) {
    expect found.components[at].power.is_near(expected.power, 1e-6)
    if bridge.components[at].kind is :wave | :motion { supplied += found.components[at].power }
  }

  expect supplied.is_near(found.lost, 1e-9)
}

fn measured_sample(bridge: Model, seconds: F64) -> Measured {
  period =
    periods.Seconds.from_float(seconds, :half_even) else panic("a sample's period is in range")
  measure(bridge, Equations(bridge), period) else panic("it has an answer")
}

test "a damper of 0 has its travel, and leaves the rest just as they are without it" {
  (bridge, seconds) = samples.slack_in_waves(each(0..300))
  found = measured_sample(bridge, seconds)
  var rest = List<Figures>()
  for at, expected in newton.peaks(bridge, seconds) {
    figures = found.components[at]
    expect figures.travel.is_near(expected.travel, 1e-7)
    if bridge.components[at].kind == :damper and bridge.components[at].value == 0.0 {
      expect figures.force == 0.0 and figures.power == 0.0
    } else {
      rest.push(figures)
    }
  }

  without = measured_sample(samples.without_dampers_of_0(bridge), seconds)
  expect rest == without.components and found.lost == without.lost
}

// A spring of this stiffness puts 1e5 kg in tune with two-second waves.
const in_tune = "986960.4401089358"

fn bobbing(stiffness: Str) -> Text { "mass p 1e5\nspring k p ground {stiffness}\nwave w p 8e5\n" }

test "an undamped resonance is refused, and a near one isn't" {
  expect travels_at(bobbing(each(in_tune, "986960.440108936", "986960.4401089")), 2) == "refused"
  expect travels_at(bobbing("986961.4270693759"), 2) == "8.106e5 8.106e5 8.106e5"
  expect travels_at(bobbing("986959.4531484957"), 2) == "8.106e5 8.106e5 8.106e5"
  expect travels_at(bobbing(in_tune) + "damper d p ground 1", 2).starts_with("2.546e5")
}

test "a resonance is refused, however faintly it's driven beside the rest" {
  faint = "mass q 1e5\nspring l q ground {in_tune}\nwave v q 1e-16"
  expect travels_at(bobbing("6e6") + faint, 2) == "refused"
}

test "a resonance that nothing excites takes no part" {
  expect travels_at(bobbing("6e6") + "mass q 1e5\nspring l q ground {in_tune}", 2)
    == "1.596e-1 1.596e-1 1.596e-1 0 0"
}

test "a part that's in tune holds the pontoon still, however exactly it's tuned" {
  masses = each("mass bob 1e5\nmass p 1.2e6\n", "mass p 1.2e6\nmass bob 1e5\n")
  finer = each("", "spring fine bob p 6.188344909998762e-11")
  rest = "spring tuner bob p {in_tune}\nspring float p ground 6e6\nwave swell p 8e5\n"
  found = travels_at(masses + rest + finer, 2).words().list()
  expect found[..2].sorted() == ["0", "8.106e-1"] and found[2..5] == ["8.106e-1", "0", "0"]
}

test "a travel just over the floor is printed" {
  model = """
    mass bob 1e5
    mass p 1.2e6
    spring tuner bob p 986960.442
    spring float p ground 6e6
    wave swell p 8e5
    """
  expect travels_at(model, 2) == "8.106e-1 1.553e-9 8.106e-1 1.553e-9 1.553e-9"
}

test "figures that overflow or underflow are refused" {
  model = each(
    "mass p 1e308\nwave w p 1",
    "mass p 1e-300\nwave w p 1e300",
    "mass p 1\ndamper d p ground 1\nwave w p 1e200",
    "mass p 1\ndamper d p ground 1\nwave w p 1e-200",
    "mass p 1e200\nwave w p 1e-200",
    "mass p 1e-200\nmotion m p 1e-200",
    "joint j\nmotion m j 5e-324",
  )
  expect measured_at(model, 1) is none
}

test "figures that are merely huge or tiny aren't refused" {
  expect travels_at("joint j\nspring k j ground 1e200\nwave w j 1e100", 1)
    == "1.000e-100 1.000e-100"
  expect travels_at("joint j\nspring k j ground 1e-200\nwave w j 1e-100", 1)
    == "1.000e100 1.000e100"
}

test "a bridge that nothing drives stands still" {
  expect travels_at("mass p 1\nspring k p ground 2\n" + each("", "wave w p 0"), 1)
    .words()
    .all(travel => travel == "0")
}
