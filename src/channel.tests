fn on_backbone(column: Size) -> Seat { Seat { column, branch: none } }
fn branch(column: Size, at: Size) -> Seat { Seat { column, branch: at } }

test "neighbors stay out of the channel, and a junction's own branch needs no lane" {
  root = on_backbone(0)
  planned = Channel([(root, on_backbone(1)), (branch(0, 0), branch(0, 1)), (root, branch(0, 1))])
  expect planned.partners_of(root) == [branch(0, 1)] and planned.partners_of(branch(0, 0)) == []
  expect planned.lane_count == 0
}

test "the longest cable from a branch leaves first, and takes the top lane" {
  hub = branch(0, 0)
  planned = Channel([(hub, branch(0, 2)), (hub, branch(0, 4))])
  expect planned.partners_of(hub) == [branch(0, 4), branch(0, 2)]
  expect planned.lane(hub, branch(0, 4)) == 0 and planned.lane(branch(0, 2), hub) == 1
}

test "a lane is used again once its cable has ended" {
  links = List.filled_by(50, at => (branch(at, 0), on_backbone(at + 2)))
  expect Channel(links).lane_count == 2
}

type Position = Int where 0 <= it <= 20

test "cables that share a lane don't meet" (ends: List<(Position, Position)>) {
  links = ends.map(((one, other)) => (branch(one, 0), branch(other, 2)))
  planned = Channel(links)
  for (a, b) in links {
    one = span(a, b)
    expect planned.lane(a, b) is some(lane) and lane < planned.lane_count
    for (c, d) in links {
      other = span(c, d)
      if one == other or planned.lane(a, b) != planned.lane(c, d) { continue }
      expect one.right.order() < other.left.order() or other.right.order() < one.left.order()
    }
  }
}
