import ./physics
import ./samples { link_ends, model_of }

test "two masses get their own junctions, and the components between them share a pair" {
  graph = from_model(model_of("mass a\nmass b\ndamper d b a\nspring k a b"))
  expect link_ends(graph) == [
    "1:a 0:a–b", "0:a–b 1:a–b", "0:a–b 1:b", "1:a–b k", "1:a–b d",
    "1:a 0:a", "0:a 1:a", "1:a a",
    "1:b 0:b", "0:b 1:b", "1:b b",
  ]
  expect graph.junctions.map(junction => junction.section) == [0, 0, 0, 0, 0, 1, 1, 1]
}

test "power leaves a driven joint" {
  links = link_ends(from_model(model_of("mass a\njoint sea\nspring k a sea\nmotion v sea")))
  expect links.has("1:sea 0:a–sea") and links.has("0:a–sea 1:a")
}

test "the graph moves as Newton's laws say that the bridge does" {
  for seed in 0..300 {
    bridge = samples.tangle(seed)
    expect physics.graph_response(from_model(bridge)) == physics.newton_response(bridge)
  }
}

test "a large bridge's graph moves as Newton's laws say that the bridge does" {
  for seed in 0..100 {
    bridge = samples.sprawl(seed)
    expect physics.graph_response(from_model(bridge)) == physics.newton_response(bridge)
  }
}
