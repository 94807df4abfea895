import ./build
import ./model { Model }
import ./physics
import ./samples { model_of }

fn simplified_links(text: Str) -> Text {
  samples.link_ends(simplified(build.from_model(model_of(text)))).join(", ")
}

test "all that holds a mass to the ground ends up on the mass's junction" {
  expect simplified_links("anchor shore\nmass m\nspring k shore m\ndamper d m ground\nwave w m")
    == "1:m m, 1:m k, 1:m d, 1:m w"
}

test "one spring between masses needs one junction, and a damper beside it needs another" {
  expect simplified_links("mass a\nmass b\nspring k a b")
    == "1:a 0:a–b, 0:a–b 1:b, 0:a–b k, 1:a a, 1:b b"
  expect simplified_links("mass a\nmass b\nspring k a b\ndamper d a b")
    == "1:a 0:a–b, 0:a–b 1:a–b, 0:a–b 1:b, 1:a–b k, 1:a–b d, 1:a a, 1:b b"
}

test "components in series share one force" {
  expect simplified_links("mass m\njoint x\njoint y\nspring k m x\ndamper d x y\nspring q y ground")
    == "1:m 0:m–x, 0:m–x k, 1:m m, 0:m–x d, 0:m–x q"
}

test "a motion drives its spring directly" {
  expect simplified_links("mass m\njoint sea\nmotion v sea\nspring k sea m")
    == "0:m–sea 1:m, 0:m–sea k, 1:m m, 0:m–sea v"
}

fn expect_faithful(bridge: Model) {
  graph = simplified(build.from_model(bridge))
  for component in bridge.components {
    expect graph.links.count(link => link.target == :component(component)) == 1
  }

  expect physics.graph_response(graph) == physics.newton_response(bridge)
}

test "a simplified graph has all of its components, and moves as the bridge does" {
  for seed in 0..1000 { expect_faithful(samples.tangle(seed)) }
}

test "a large bridge's simplified graph has all of its components, and moves as it does" {
  for seed in 0..200 { expect_faithful(samples.sprawl(seed)) }
}

test "nothing is left to simplify, and each mass keeps its own junction" {
  for seed in 0..500 {
    graph = simplified(build.from_model(samples.sprawl(seed)))
    for at, junction in graph.junctions {
      links = graph.links.filter(link => link.junction == at or link.target == :junction(at))
      masses = links.filter(link => link.target is :component(mass) and mass.kind == :mass)
      expect masses.size == Int(junction.holds_mass)

      neighbors = links.flat_map(link => link.junctions()).filter(other => other != at)
      expect neighbors.all(other => graph.junctions[other].shares != junction.shares)
      expect Set.of(neighbors).size == neighbors.size

      inward = links.count(link => link.junction != at or link.target.supplies_power())
      expect junction.holds_mass or neighbors.is_empty() or (links.size, inward) != (2, 1)
    }
  }
}
