// Finds how far bodies move under given loads, when links of any stiffness join them to each other
// and to the ground. It takes out one body at a time, and joins its neighbors by links that have
// the same effect. That's Gaussian elimination, in a form where a stiff link swamps no soft one.
import graph { Graph }
import ./complex { Complex }
import ./wide { Wide }

// The order to take the bodies out in, and the neighbors that each has when its turn comes. It
// doesn't depend on the stiffnesses, so one plan serves every period.
pub type Plan { order: List<Size>, turns: List<Size>, neighbors: Graph }

// The body with the fewest neighbors goes next. So a deck gains few new links, and a tower is left
// until its pontoons have gone.
pub fn Plan.new(body_count: Size, pairs: [(Size, Size)]) -> Plan {
  var joined = List.filled(body_count, Set<Size>())
  for (one, other) in pairs {
    _ = joined[one].add(other)
    _ = joined[other].add(one)
  }

  var waiting = Heap.of(List.filled_by(body_count, at => (joined[at].size, Size(at))), is_before)
  var order = List<Size>(), is_out = List.filled(body_count, false)
  while waiting.pop(is_before) is some((neighbor_count, body)) {
    if is_out[body] or neighbor_count != joined[body].size { continue }  // This entry is stale.
    is_out[body] = true
    order.push(body)
    neighbors = joined[body].keys()
    for one in neighbors {
      _ = joined[one].swap_remove(body)
      for other in neighbors {
        if other != one { _ = joined[one].add(other) }
      }

      waiting.push((joined[one].size, one), is_before)
    }
  }

  var turns = List<Size>.filled(body_count, 0)
  for turn, body in order { turns[body] = turn }
  neighbors = Graph.of(joined, (edit found, bodies) => {
    for body in bodies.keys().sorted() { found.add(body) }
  })

  Plan { order, turns, neighbors }
}

fn is_before(one: (Size, Size), other: (Size, Size)) -> Bool { one < other }

// The position of the link between two bodies. It's kept with the one that's taken out first.
fn Plan.link(self, one: Size, other: Size) -> Size {
  (earlier, later) = if @turns[one] < @turns[other] { (one, other) } else { (other, one) }
  @neighbors.first_edge(earlier)
    + @neighbors.successors(earlier).partition_point(body => body < later)
}

// The stiffness of each body's link to the ground, and of each link between bodies.
pub type Network { plan: read Plan, to_ground: List<Complex>, links: List<Complex> }

pub fn Network.new(plan: Plan) -> Network {
  Network {
    plan,
    to_ground: List.filled(plan.order.size, complex.zero),
    links: List.filled(plan.neighbors.targets.size, complex.zero),
  }
}

pub fn Network.tie_down(edit self, body: Size, stiffness: Complex) {
  @to_ground[body] = @to_ground[body].plus(stiffness)
}

// The two bodies have to be one of the plan's pairs.
pub fn Network.join(edit self, one: Size, other: Size, stiffness: Complex) {
  at = @plan.link(one, other)
  @links[at] = @links[at].plus(stiffness)
}

// A network with every body taken out. Each has the distance that a unit load moves it while its
// neighbors are held, and each link has the share of that load that it passes on.
pub type Reduced { plan: read Plan, gives: List<Complex>, shares: List<Complex> }

// A body that's in tune with the waves has no stiffness to divide by. It's given this much of its
// links', which is far less than the rounding of a 16-digit value.
const least_stiffness = 1e-18

pub fn reduce(take network: Network) -> Reduced {
  plan = network.plan
  var gives = List.filled(plan.order.size, complex.zero)
  for body in plan.order {
    first = plan.neighbors.first_edge(body)
    neighbors = plan.neighbors.successors(body)
    var total = network.to_ground[body], least = 0.0
    for link in network.links[first..first + neighbors.size] {
      total = total.plus(link)
      least += least_stiffness * link.magnitude()
    }

    if total.magnitude() < least { total = Complex.of_real(Wide(least)) }
    gives[body] = total.inverse()
    for at, one in neighbors {
      share = network.links[first + at].times(gives[body])
      network.links[first + at] = share
      network.tie_down(one, share.times(network.to_ground[body]))
      for next in at + 1..neighbors.size {
        network.join(one, neighbors[next], share.times(network.links[first + next]))
      }
    }
  }

  Reduced { plan, gives, shares: network.links }
}

pub fn Reduced.displacements(self, take loads: List<Complex>) -> List<Complex> {
  for body in @plan.order {
    first = @plan.neighbors.first_edge(body)
    for at, neighbor in @plan.neighbors.successors(body) {
      loads[neighbor] = loads[neighbor].plus(@shares[first + at].times(loads[body]))
    }
  }

  var moved = List.filled(loads.size, complex.zero)
  for body in reverse @plan.order {
    first = @plan.neighbors.first_edge(body)
    moved[body] = @gives[body].times(loads[body])
    for at, neighbor in @plan.neighbors.successors(body) {
      moved[body] = moved[body].plus(@shares[first + at].times(moved[neighbor]))
    }
  }

  moved
}
