import ./analysis
import ./model { Model }
import ./samples { model_of }

fn layout_of(bridge: Model) -> Layout { arrange(panels.of_graph(analysis.graph_of(bridge), true)) }

test "a chain's junctions all lie along the backbone, from left to right" {
  spots = layout_of(model_of(samples.chain(9))).junctions
    .flat_map(section => section.map(junction => junction.spot))
  expect spots.size == 5 and spots.all(spot => spot.y == 0)
  expect spots.map(spot => spot.x).is_sorted()
}

test "a mooring hangs below the backbone" {
  moored = model_of("mass m\njoint j\nspring k m j\ndamper d j ground")
  expect layout_of(moored).junctions[0].map(junction => junction.spot.y) == [0, 138]
}

test "no symbol touches another, or lies outside the picture" {
  for seed in 0..500 {
    layout = layout_of(samples.tangle(seed))
    spots = layout.junctions.flat_map(
      section => section.flat_map(junction => junction.tiles() + [junction.spot])
    )
    for at, spot in spots {
      expect 20 < spot.x < layout.width - 20 and layout.top <= spot.y <= layout.bottom
      expect spots[..at].all(
        other => (spot.x - other.x).abs() > 40 or (spot.y - other.y).abs() > 40
      )
    }
  }
}
