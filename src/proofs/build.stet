// Counts where a component is at each stage of building, to show that it's never lost or repeated.
part of build

spec fn held(connections: [Connection], component: Component) -> Int {
  connections.sum(connection => connection.components.count_of(component))
}

spec fn held_by_placed(placed: [Placed], component: Component) -> Int {
  placed.sum(each => each.connection.components.count_of(component))
}

spec fn held_at(connections: [List<Connection>], points: [Size], component: Component) -> Int {
  points.sum(point => held(connections.get(point) else [], component))
}

// Going through the points in any order meets each connection once.
proof fn every_point_once(connections: [List<Connection>], order: [Size], component: Component) {
  require every point: Size {
    if point < connections.size { order.count_of(point) == 1 }
  }

  require connections.size <= 1 << 56
  claim held_at(connections, order, component) == connections.sum(own => held(own, component))

  if connections.size > 0 {
    every_point_once(connections[..connections.size - 1], order, component)
    last_point_apart(connections, order, connections.size - 1, component)
  }
}

proof fn last_point_apart(
  connections: [List<Connection>],
  order: [Size],
  last: Size,
  component: Component,
) {
  require last == connections.size - 1
  claim held_at(connections, order, component)
    == held_at(connections[..last], order, component)
      + order.count_of(last) * held(connections[last], component)

  if order.size > 0 {
    last_point_apart(connections, order[..order.size - 1], last, component)
  }
}
