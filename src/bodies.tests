import ./samples { model_of }

test "struts pass on the footing of the ground, a motion or a free body" {
  found = of(model_of("""
    mass a
    mass b
    mass c
    mass d
    mass e
    joint sea
    strut ab a b
    strut ramp c ground
    strut lift d sea
    motion swell sea
    spring k b e
    """))
  expect found.free_count == 2
  expect found.footings == [:still, :free(0), :free(0), :still, :driven(8), :free(1), :driven(8)]
  expect found.ties.map(tie => (tie.component, tie.holder, tie.held))
    == [(8, 0, 6), (7, 6, 4), (6, 0, 3), (5, 1, 2)]
}
