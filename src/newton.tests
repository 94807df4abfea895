// A reference for the tests, which finds a bridge's steady motion from one dense set of equations,
// in plain F64s. Each point's displacement and each component's force is a cos(wt) + b sin(wt).
import math
import ./model { Model }

// A wave's or a motion's power is what it supplies, and a damper's is what it loses.
pub data Peaks { travel: F64, force: F64, power: F64 }

// Each row has an equation's coefficients, and then its right-hand side.
fn solution(take rows: List<List<F64>>) -> List<F64> {
  size = rows.size
  for column in 0..size {
    best = rows[column..].find_max_by(row => row[column].abs()) else panic("a row is left")
    rows.swap(column, column + best)
    pivot = rows[column].map(cell => cell / rows[column][column])
    for edit row in rows {
      factor = row[column]
      if factor == 0.0 { continue }
      for at in column..=size { row[at] -= factor * pivot[at] }
    }

    rows[column] = pivot
  }

  rows.map(row => row[size])
}

// A wave's or a motion's force is the one that it gives its point, and any other's is what it
// takes.
pub fn peaks(bridge: Model, period: F64) -> List<Peaks> {
  w = math.tau / period
  size = 2 * (bridge.points.size + bridge.components.size)
  var rows = List.filled(size, List.filled(size + 1, 0.0))
  for index, component in bridge.components {
    force = 2 * (bridge.points.size + index)
    value = component.value else 0.0
    var ends: List<(Int, F64)> = [(2 * component.point, 1.0)]
    if component.other is some(other) { ends.push((2 * other, -1.0)) }

    // How much of the displacement and of the speed the force is, or else what's imposed.
    (of_displacement, of_speed) = match component.kind {
      :mass => (-value * w * w, 0.0)
      :spring => (value, 0.0)
      :damper => (0.0, value)
      :strut | :motion => (0.0, -1.0)
      :wave => (0.0, 0.0)
    }

    if component.kind is :wave | :motion { rows[force][size] = value }
    for part in 0..2 {
      if component.kind is not :strut | :motion { rows[force + part][force + part] = 1.0 }
      for (point, sign) in ends {
        rows[force + part][point + part] = -sign * of_displacement
        rows[force + part][point + 1 - part] = sign * of_speed * if part == 0 { -w } else { w }
        rows[point + part][force + part] = if component.kind is :wave | :motion {
          sign
        } else {
          -sign
        }
      }
    }
  }

  found = solution(rows)
  List.filled_by(bridge.components.size, index => {
    component = bridge.components[index]
    moved = List.filled_by(2, part => {
      found[2 * component.point + part]
        - if component.other is some(other) { found[2 * other + part] } else { 0.0 }
    })

    (a, b) = (moved[0], moved[1])
    force = found[2 * (bridge.points.size + index)..]
    has_power = component.kind is :damper | :wave | :motion
    power = if has_power { w * (force[0] * b - force[1] * a) / 2.0 } else { 0.0 }
    Peaks { travel: a.hypot(b), force: force[0].hypot(force[1]), power }
  })
}
