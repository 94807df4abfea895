type Room = Int where 10 <= it <= 3000

test "a single link is vertical" {
  fan = spread([Slot { extent: centered(68) }], rim.min_radius, :up)
  expect fan.spokes == [Spoke { port: Spot { x: 0, y: -23 }, end: Spot { x: 0, y: -85 } }]
}

test "in any row, links lean outward, and not too far" (rooms: List<(Room, Room, Bool)>) {
  slots = rooms.map(((left, right, has_link)) => Slot { extent: Extent { left, right }, has_link })
  count = slots.count(slot => slot.has_link)
  fan = spread(slots, rim.radius_for(count), :down)
  expect fan.spokes.size == count and fan.spokes.map(spoke => spoke.end.x).is_sorted()
  for spoke in fan.spokes {
    expect spoke.end.x.sign() == spoke.port.x.sign() and spoke.end.x.abs() >= spoke.port.x.abs()
    expect (spoke.end.x - spoke.port.x).abs() <= 2 * (spoke.end.y - spoke.port.y)
    expect -fan.extent.left < spoke.end.x < fan.extent.right
  }
}
