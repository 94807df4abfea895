import ./analysis { graph_of }
import ./parser
import ./physics
import ./samples

// Names the independent stores, the dependent stores and the conflicts.
fn findings(text: Str) -> (Text, Text, Text) {
  graph = graph_of(parser.parse(text))
  var conflicts = List<Text>()
  for at, junction in graph.junctions {
    if graph.conflicts[at] is some(conflict) {
      conflicts.push("{junction.shares.symbol}:{junction.name} {conflict.name}")
    }
  }

  (
    graph.stores(:independent).map(store => store.name).join(" "),
    graph.stores(:dependent).map(store => store.name).join(" "),
    conflicts.join(", "),
  )
}

test "a mass sets its own speed, and all else on it sets a force" {
  graph = graph_of(parser.parse("mass m\nspring k m ground\ndamper d m ground\nwave w m"))
  expect graph.links.map(link => link.target_sets) == [:speed, :force, :force, :force]
  expect graph.conflicts == [none]
}

test "a dependent store is no conflict" {
  expect findings("mass a\nmass b\nstrut s a b") == ("a", "b", "")
  expect findings("mass m\nmotion v m") == ("", "m", "")
  expect findings("mass m\njoint j\nspring k m j\nspring q j ground") == ("m q", "k", "")
}

test "sources that clash are a conflict" {
  expect findings("mass m\nmotion v m\nstrut s m ground") == ("", "m", "1:m contested")
  expect findings("mass a\nmass b\nmotion u a\nmotion v b\nstrut s a b")
    == ("", "a b", "0:a–b unset")
  expect findings("joint j\nwave w j") == ("", "", "1:j unset")
}

test "conflicts and stores agree with Newton's laws" {
  var with_conflicts = 0, with_dependent_stores = 0
  for seed in 0..3000 {
    bridge = samples.tangle(seed)
    graph = graph_of(bridge)
    expect (graph.conflict_count() > 0) == (physics.newton_response(bridge) is none)
    if graph.conflict_count() > 0 {
      with_conflicts += 1
    } else {
      expect graph.stores(:independent).size == physics.order(bridge)
      if not graph.stores(:dependent).is_empty() { with_dependent_stores += 1 }
    }
  }

  expect with_conflicts > 300 and with_dependent_stores > 300
}
