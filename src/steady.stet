// Solves a bridge's equations for its steady motion, in which everything swings at one frequency.
import ./bodies { Bodies }
import ./complex { Complex }
import ./model { Kind, Model }
import ./network { Network, Plan }
import ./wide { Wide }

// A component, with the nodes at its ends. A strut's value is the speed between them, which is 0.
type Part { kind: Kind, one: Size, other: Size, value: Wide, is_turned_off: Bool }

// All that's the same at every frequency.
pub type Equations { parts: List<Part>, bodies: Bodies, plan: Plan }
  claim every tie in @bodies.ties { tie.component < @parts.size and not @is_off(tie.component) }
  claim every part in @parts { not part.is_turned_off or part.kind == :damper }

// Whether the component at this position in the model is a damper of 0.
pub spec fn Equations.is_off(self, at: Int) -> Bool {
  @parts.get(at) is some(part) and part.is_turned_off
}

// How far a component's first end is ahead of its other one, and the force with which it holds that
// end back. So a wave's force here is the opposite of its value.
pub data Swing { stretch: Complex, force: Complex }

// The bridge has to have all of its values, and no conflict.
pub fn Equations.new(bridge: Model) -> Equations {
  claim every at, component in bridge.components {
    result.is_off(at) == (component.kind == :damper and component.value == 0.0)
  }

  parts = bridge.components.map(component => {
    (one, other) = component.nodes()
    value = if component.kind == :strut { some(0.0) } else { component.value }
    written = Wide.as_written(value else panic("only a strut has no value"))
    Part {
      kind: component.kind,
      one,
      other,
      value: written,
      is_turned_off: component.is_turned_off(),
    }
  })

  found = bodies.of(bridge)
  pairs = parts.filter_map(part => match (found.footings[part.one], found.footings[part.other]) {
    (:free(one), :free(other)) if one != other and not part.is_turned_off => some((one, other))
    else => none
  })

  Equations { parts, plan: Plan(found.free_count, pairs), bodies: found }
}

// The force that it takes to stretch a mass, a spring or a damper by one meter. A damper of 0 has
// none, so it's left out of the network, and the rest are solved just as they'd be without it.
fn Part.stiffness(self, frequency: Wide) -> Complex? {
  if @is_turned_off { return none }
  match @kind {
    :mass => Complex.of_real(@value.times(frequency).times(frequency).negated())
    :spring => Complex.of_real(@value)
    :damper => Complex.of_imaginary(@value.times(frequency))
    :strut | :wave | :motion => none
  }
}

fn Equations.network(self, frequency: Wide) -> Network {
  var joined = Network(@plan)
  for part in @parts {
    stiffness = part.stiffness(frequency) else continue
    match (@bodies.footings[part.one], @bodies.footings[part.other]) {
      (:free(one), :free(other)) => if one != other { joined.join(one, other, stiffness) }
      (:free(body), _) | (_, :free(body)) => joined.tie_down(body, stiffness)
      else => {}
    }
  }

  joined
}

// What the forces at a point may leave over, as a share of the largest. It's under the last digit
// of the smallest force that's printed.
const max_imbalance = 1e-13

// One round is nearly always enough. Taking out a body that's in tune can cost half of the digits.
const max_rounds = 4

// Returns each component's swing at a frequency in radians a second, or none if rounding or
// overflow keeps the forces from balancing. The free bodies start at rest, and each round moves
// them by what the forces that are left over call for.
pub fn Equations.solve(self, frequency: Wide) -> List<Swing>? {
  // A damper of 0 carries no force.
  claim if result is some(swings) { @are_off_dampers_slack(swings) }

  reduced = network.reduce(@network(frequency))
  var moved = List.filled(@bodies.free_count, complex.zero)
  var left_over = @trial(frequency, moved).left_over
  for _ in 0..max_rounds {
    for body, step in reduced.displacements(left_over) { moved[body] = moved[body].plus(step) }
    trial = @trial(frequency, moved)
    if trial.is_balanced() { return trial.swings }
    left_over = trial.left_over
  }

  none
}

pub spec fn Equations.are_off_dampers_slack(self, swings: [Swing]) -> Bool {
  every at, swing in swings { not @is_off(at) or identical(swing.force, complex.zero) }
}

// The components' swings, and the force that they leave over on each free body.
type Trial { swings: List<Swing>, left_over: List<Complex> }

fn Trial.is_balanced(self) -> Bool {
  allowed = max_imbalance * largest(@swings, swing => swing.force.magnitude())
  @left_over.all(force => force.magnitude() <= allowed)
}

pub fn largest<T>(items: [T], size: fn(T) -> F64) -> F64 {
  var found = 0.0
  for item in items { found = max(found, size(item)) }
  found
}

fn Equations.trial(self, frequency: Wide, moved: [Complex]) -> Trial {
  claim @are_off_dampers_slack(result.swings)

  positions = @bodies.footings.map(footing => match footing {
    :free(body) => moved[body]
    :driven(motion) => Complex.of_imaginary(@parts[motion].value.over(frequency).negated())
    :still => complex.zero
  })

  var swings = List<Swing>(), pushes = List.filled(positions.size, complex.zero)
  for part in @parts {
    stretch = difference(positions[part.one], positions[part.other])
    force = if part.stiffness(frequency) is some(stiffness) {
      stiffness.times(stretch)
    } else if part.kind == :wave {
      Complex.of_real(part.value.negated())
    } else {
      complex.zero
    }

    swings.push(Swing { stretch, force })
    pushes[part.one] = difference(pushes[part.one], force)
    pushes[part.other] = difference(pushes[part.other], force.negated())
  }

  // A strut or a motion takes up all that's left over on the nodes that it holds.
  for tie in reverse @bodies.ties {
    push = replace(edit pushes[tie.held], complex.zero)
    pushes[tie.holder] = difference(pushes[tie.holder], push.negated())
    is_first_held = @parts[tie.component].one == tie.held
    swings[tie.component].force = if is_first_held { push } else { push.negated() }
  }

  var left_over = List.filled(moved.size, complex.zero)
  for node, footing in @bodies.footings {
    if footing is :free(body) { left_over[body] = left_over[body].plus(pushes[node]) }
  }

  Trial { swings, left_over }
}

// Numbers that agree to 26 digits differ only by rounding. That would otherwise be the largest
// force of a bridge that has none, or the largest travel of one whose waves cancel.
fn difference(one: Complex, other: Complex) -> Complex {
  found = one.minus(other)
  if found.magnitude() < 1e-26 * one.magnitude() { complex.zero } else { found }
}
