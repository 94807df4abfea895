// Works out each component's figures at one period, and decides whether they can be trusted.
import math
import printf
import ./complex { Complex }
import ./model { Kind, Model }
import ./periods { Period }
import ./steady { Equations, Swing, largest }
import ./wide { Wide }

// The peak travel and force, and the mean power that a damper loses or a source supplies.
pub data Figures { travel: F64, force: F64, power: F64 }

// There are figures for each component. One that's under its floor is printed as 0.
pub data Measured { components: List<Figures>, lost: F64, floors: Figures }

const billion = 1e9

// At a resonance, the figures depend on digits that the model's values don't have. So the period is
// changed by about as much as rounding to 16 digits would, and the figures have to stay.
const nudge = 1e-16

// Returns none if rounding or overflow leaves the figures untrustworthy.
pub fn measure(bridge: Model, equations: Equations, period: Period) -> Measured? {
  if bridge.components.any(component => has_lost_digits(component.value else 0.0)) { return none }
  frequency = wide.tau.times(Wide(1000.0)).over(Wide(F64(period.units)))
  swings = try equations.solve(frequency)
  components = List.filled_by(swings.size, at => {
    figures_of(bridge.components[at].kind, swings[at], frequency.high)
  })

  lost = total_power(bridge, components, kind => kind == :damper)
  measured = Measured { components, lost, floors: floors_of(components, frequency.high) }
  if not is_in_range(bridge, measured) or not keeps_power(bridge, measured) { return none }

  nudged = try equations.solve(frequency.plus(frequency.times(Wide(nudge))))
  for at, swing in swings {
    if not stays(swing.stretch, nudged[at].stretch, measured.floors.travel) { return none }
    if not stays(swing.force, nudged[at].force, measured.floors.force) { return none }
  }

  measured
}

fn figures_of(kind: Kind, swing: Swing, frequency: F64) -> Figures {
  // The speed is a quarter of a cycle ahead of the stretch.
  absorbed = swing.force.imaginary.high / 2.0 * (frequency * swing.stretch.real.high)
    - swing.force.real.high / 2.0 * (frequency * swing.stretch.imaginary.high)
  power = match kind {
    :damper => absorbed
    :wave | :motion => -absorbed
    :mass | :spring | :strut => 0.0
  }

  Figures { travel: swing.stretch.magnitude(), force: swing.force.magnitude(), power }
}

fn total_power(bridge: Model, components: [Figures], is_counted: fn(Kind) -> Bool) -> F64 {
  var total = math.ExactSum.new()
  for at, component in bridge.components {
    if is_counted(component.kind) { total.add(components[at].power) }
  }

  total.value()
}

fn floors_of(components: [Figures], frequency: F64) -> Figures {
  travel = largest(components, figures => figures.travel)
  force = largest(components, figures => figures.force) / billion
  Figures { travel: travel / billion, force, power: force * (frequency * travel) }
}

fn has_lost_digits(value: F64) -> Bool { 0.0 < value.abs() < F64.smallest_normal() }

// Nothing has overflowed, and nothing that may be over its floor has underflowed.
fn is_in_range(bridge: Model, measured: Measured) -> Bool {
  var has_travel = false, has_force = false
  for at, Figures { travel, force, power } in measured.components {
    if not (travel.is_finite() and force.is_finite() and power.is_finite()) { return false }
    component = bridge.components[at]
    resists = component.kind is :mass | :spring | :damper and not component.is_turned_off()
    if travel > 0.0 { has_travel = true }
    if force > 0.0 or (resists and travel > 0.0) { has_force = true }
  }

  least = F64.smallest_normal()
  measured.lost.is_finite()
    and (not has_travel or measured.floors.travel >= least)
    and (not has_force or measured.floors.force >= least)
    and (not (has_travel and has_force) or measured.floors.power >= least)
}

// The waves and motions supply just the power that the dampers lose.
fn keeps_power(bridge: Model, measured: Measured) -> Bool {
  supplied = total_power(bridge, measured.components, kind => kind.supplies_power)
  (supplied - measured.lost).abs() <= measured.lost / billion + measured.floors.power
}

// The first test finds a resonance among the large figures, and the second a faint one. That's the
// looser, since on a long deck some figures are small just because they lie near a still point.
fn stays(figure: Complex, nudged: Complex, floor: F64) -> Bool {
  change = figure.minus(nudged).magnitude()
  change <= 1e-5 * (billion * floor) and change <= 0.1 * figure.magnitude() + floor
}

// Four significant figures, with no sign or zero added to the exponent.
pub fn printed(figure: F64, floor: F64) -> Text {
  if figure == 0.0 or figure.abs() < floor { return "0" }
  written = printf.format_double(figure, 'e', 3)
  (digits, some(exponent)) = written.cut('e') else panic("a figure is finite")
  "{digits}e{exponent.to_int() else panic("an exponent is a whole number")}"
}
