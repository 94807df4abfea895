// A reference for the tests, which solves a bridge's equations and its graph's equations
// separately. It works on their Laplace transforms, modulo a large prime so that every answer is
// exact.
import ./backbone
import ./bond_graph { BondGraph }
import ./model { Component, Model }

const prime = 2_147_483_647
const sample_s = 918_273_645  // An arbitrary value for the Laplace variable.

// The force and the speed of each component, by its name.
pub type Response = Map<Text, (Int, Int)>

// Each row has an equation's coefficients, and then its right-hand side.
type Rows = List<List<Int>>

fn inverse(number: Int) -> Int {
  var product = 1, square = number, exponent = prime - 2
  while exponent > 0 {
    if exponent % 2 == 1 { product = product * square % prime }
    square = square * square % prime
    exponent /= 2
  }

  product
}

// Returns the determinant. Unless that's 0, the solution is left in the last column.
fn eliminate(edit rows: Rows) -> Int {
  size = rows.size
  var determinant = 1
  for column in 0..size {
    below = rows[column..].find_where(row => row[column] != 0) else return 0
    if below > 0 {
      rows.swap(column, column + below)
      determinant = -determinant
    }

    determinant = (determinant * rows[column][column]).floor_mod(prime)
    scale = inverse(rows[column][column])
    pivot = rows[column].map(cell => (cell * scale).floor_mod(prime))
    used = List.filled_by(size + 1, at => at).filter(at => pivot[at] != 0)  // Most cells are 0.
    for edit row in rows {
      factor = row[column]
      if factor == 0 { continue }
      for at in used { row[at] = (row[at] - factor * pivot[at]).floor_mod(prime) }
    }

    rows[column] = pivot
  }

  determinant
}

// Returns (a, b, c), where a × force + b × speed = c. A source's force is the one that it gives,
// and any other component's is the one that it takes.
//
// Every component has a load of its own, as a spring that starts out stretched does. Otherwise a
// part of a bridge that no source reaches would stand still, and would agree with any graph.
fn law(component: Component, s: Int) -> (Int, Int, Int) {
  var load = 1
  for byte in component.name.bytes { load = (load * 48_271 + byte) % prime }
  value = (component.value else 1.0).to_int() else panic("sample values are small")
  match component.kind {
    :mass => (1, -value * s % prime, load)
    :spring => (s, -value, load)
    :damper => (1, -value, load)
    :strut => (0, 1, load)
    :wave => (1, 0, value)
    :motion => (0, 1, value)
  }
}

// The bridge, with each component's `point` being the end that it's measured from. As NOTES.md
// says, that's a joint with a wave or a motion if just one end is, and otherwise the earlier end.
fn oriented(bridge: Model) -> Model {
  along = backbone.sections(bridge).flat_map(points => points)
  ranks = List.filled_by(bridge.points.size, point => {
    is_driven = not bridge.points[point].has_mass
      and bridge.components.any(each => each.point == point and each.kind is :wave | :motion)
    (not is_driven, along.find(point) else panic("every point is on the backbone"))
  })

  components = bridge.components.map(component => {
    if component.other is some(other) and ranks[other] < ranks[component.point] {
      Component { ..component, point: other, other: component.point }
    } else {
      component
    }
  })

  Model { ..bridge, components }
}

// The unknowns are each point's speed, and then each component's force.
fn newton_equations(bridge: Model, s: Int) -> Rows {
  size = bridge.points.size + bridge.components.size
  var rows = List.filled(size, List.filled(size + 1, 0))
  for index, component in bridge.components {
    force = bridge.points.size + index
    (a, b, c) = law(component, s)
    rows[force][force] = a
    rows[force][component.point] = b
    rows[force][size] = c
    push = if component.kind is :wave | :motion { 1 } else { -1 }
    rows[component.point][force] = push
    if component.other is some(other) {
      rows[force][other] = -b
      rows[other][force] = -push
    }
  }

  rows
}

// Returns none if the equations have no single solution.
pub fn newton_response(as_written: Model) -> Response? {
  bridge = oriented(as_written)
  var rows = newton_equations(bridge, sample_s)
  if eliminate(edit rows) == 0 { return none }
  answers = rows.map(row => row[rows.size])
  var response: Response = Map()
  for index, component in bridge.components {
    speed = answers[component.point]
      - if component.other is some(other) { answers[other] } else { 0 }
    force = answers[bridge.points.size + index]
    response[component.name] = (force, speed.floor_mod(prime))
  }

  response
}

// How many starting values the bridge's motion depends on, which is the degree of its equations'
// determinant as a polynomial in s. Each round of differences lowers that degree by one.
pub fn order(bridge: Model) -> Int {
  var values = List.filled_by(bridge.components.size + 1, s => {
    var rows = newton_equations(bridge, s)
    eliminate(edit rows)
  })

  var degree = -1
  while values.any(value => value != 0) {
    values = List.filled_by(values.size - 1, at => (values[at + 1] - values[at]).floor_mod(prime))
    degree += 1
  }

  degree
}

// Whether these stores can start out at any values, and the rest of the bridge then follows. That's
// so if there's a single solution when each of them is replaced by a source of its own state, and
// each other store by a source of the opposite quantity.
pub fn can_start_freely(bridge: Model, stores: [Component]) -> Bool {
  components = bridge.components.map(component => match (component.kind, stores.has(component)) {
    (:mass, true) | (:spring, false) => Component { ..component, kind: :strut }
    (:mass, false) | (:spring, true) => Component { ..component, kind: :wave }
    else => component
  })

  newton_response(Model { ..bridge, components }) is not none
}

// The unknowns are the force and the speed of each link in turn.
pub fn graph_response(graph: BondGraph) -> Response? {
  size = 2 * graph.links.size
  var rows: Rows = [], ends = List.filled(graph.junctions.size, List<(Int, Int)>())
  for index, link in graph.links {
    match link.target {
      :junction(target) => {
        ends[link.junction].push((index, -1))
        ends[target].push((index, 1))
      }
      :component(component) => {
        ends[link.junction].push((index, if component.kind is :wave | :motion { 1 } else { -1 }))
        (a, b, c) = law(component, sample_s)
        rows.push(equation(size, [(2 * index, a), (2 * index + 1, b), (size, c)]))
      }
    }
  }

  for at, junction in graph.junctions {
    common = if junction.shares == :force { 0 } else { 1 }
    rows.push(equation(size, ends[at].map(((link, sign)) => (2 * link + 1 - common, sign))))
    for (link, _) in ends[at][1..] {
      rows.push(equation(size, [(2 * ends[at][0].0 + common, 1), (2 * link + common, -1)]))
    }
  }

  if eliminate(edit rows) == 0 { return none }
  var response: Response = Map()
  for index, link in graph.links {
    :component(component) = link.target else continue
    response[component.name] = (rows[2 * index][size], rows[2 * index + 1][size])
  }

  response
}

fn equation(size: Size, terms: [(Int, Int)]) -> List<Int> {
  var row = List.filled(size + 1, 0)
  for (column, coefficient) in terms { row[column] += coefficient }
  row
}
