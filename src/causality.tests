import ./analysis { graph_of }
import ./model { Model }
import ./patterns { Pattern }
import ./physics
import ./samples { model_of }

// Names the independent stores, the dependent stores and the conflicts.
fn findings(text: Str) -> (Text, Text, Text) {
  graph = graph_of(model_of(text))
  var conflicts = List<Text>()
  for at, junction in graph.junctions {
    if graph.conflicts[at] is some(conflict) {
      conflicts.push("{junction.shares.symbol}:{junction.name} {conflict.name}")
    }
  }

  (
    graph.stores(:independent).map(store => store.name).join(" "),
    graph.stores(:dependent).map(store => store.name).join(" "),
    conflicts.join(", "),
  )
}

test "a mass sets its own speed, and all else on it sets a force" {
  graph = graph_of(model_of("mass m\nspring k m ground\ndamper d m ground\nwave w m"))
  expect graph.links.map(link => link.target_sets) == [:speed, :force, :force, :force]
  expect graph.conflicts == [none]
}

test "a dependent store is no conflict" {
  expect findings("mass a\nmass b\nstrut s a b") == ("a", "b", "")
  expect findings("mass m\nmotion v m") == ("", "m", "")
  expect findings("mass m\njoint j\nspring k m j\nspring q j ground") == ("m q", "k", "")
}

test "sources that clash are a conflict" {
  expect findings("mass m\nmotion v m\nstrut s m ground") == ("", "m", "1:m contested")
  expect findings("mass a\nmass b\nmotion u a\nmotion v b\nstrut s a b")
    == ("", "a b", "0:a–b unset")
  expect findings("joint j\nwave w j") == ("", "", "1:j unset")
}

test "a spring in series with a damper of 0 is a dependent store" {
  mooring = "mass m\njoint j\nspring k m j\ndamper d j ground"
  expect findings("{mooring} 0") == ("m", "k", "")
  expect findings("{mooring} {each("", "1e-300")}") == ("k m", "", "")
  expect findings("{mooring} 0\ndamper e j ground 1") == ("k m", "", "")
}

test "a joint that only dampers of 0 hold is a conflict" {
  loose = "mass m\njoint j\ndamper d m j 0\n"
  expect findings(loose + each("", "damper e j ground 0")) == ("m", "", "0:m–j contested")
  expect findings(loose + "wave w j 1") == ("m", "", "0:m–j contested")
  expect findings(loose + "damper e j ground") == ("m", "", "")
}

// Returns how many of the bridges have a conflict, and how many others have a dependent store.
fn compare_with_newton(bridges: [Model]) -> (Int, Int) {
  var with_conflicts = 0, with_dependent_stores = 0
  for bridge in bridges {
    graph = graph_of(bridge)
    independent = graph.stores(:independent)
    dependent = graph.stores(:dependent)
    expect independent.size + dependent.size
      == bridge.components.count(component => component.kind is :mass | :spring)
    expect (graph.conflict_count() > 0) == (physics.newton_response(bridge) is none)
    if graph.conflict_count() > 0 {
      with_conflicts += 1
    } else {
      expect independent.size == physics.order(bridge)
      expect physics.can_start_freely(bridge, independent)
      if not dependent.is_empty() { with_dependent_stores += 1 }
    }
  }

  (with_conflicts, with_dependent_stores)
}

test "conflicts and stores agree with Newton's laws" {
  (with_conflicts, with_dependent_stores) =
    compare_with_newton(List.filled_by(3000, seed => samples.tangle(seed)))
  expect with_conflicts > 300 and with_dependent_stores > 300
}

test "conflicts and stores agree with Newton's laws on large bridges" {
  (with_conflicts, with_dependent_stores) =
    compare_with_newton(List.filled_by(200, seed => samples.sprawl(seed)))
  expect with_conflicts > 30 and with_dependent_stores > 100
}

test "conflicts and stores agree with Newton's laws on bridges that repeat" {
  (with_conflicts, with_dependent_stores) = compare_with_newton(
    List.filled_by(200, seed => model_of(Pattern(seed).with_flaw(5, seed + 1000)))
  )
  expect with_conflicts > 20 and with_dependent_stores > 50
}

test "conflicts and stores agree with Newton's laws on bridges with dampers of 0" {
  (with_conflicts, with_dependent_stores) =
    compare_with_newton(List.filled_by(1000, seed => samples.slack(seed)))
  expect with_conflicts > 200 and with_dependent_stores > 200
}

test "a conflict is marked at a source, and at a motion only if another is on the same point" {
  for seed in 0..1000 {
    bridge = if seed % 2 == 0 { samples.tangle(seed) } else { samples.sprawl(seed) }
    graph = graph_of(bridge)
    for at, conflict in graph.conflicts {
      expect conflict is none or graph.links.any(causal => {
        :component(source) = causal.link.target else return false
        rivals =
          bridge.components.count(each => each.kind == :motion and each.point == source.point)
        causal.link.junction == at
          and (source.kind is :strut | :wave or (source.kind == :motion and rivals > 1))
      })
    }
  }
}

test "dampers of 0 cause a conflict only at their own junctions" {
  var found = 0
  for seed in 0..1000 {
    graph = graph_of(samples.slack(seed))
    for at, conflict in graph.conflicts {
      if conflict is none { continue }
      on_it = graph.links.filter_map(causal => match causal.link.target {
        :component(component) if causal.link.junction == at => some(component)
        else => none
      })

      if on_it.any(each => each.kind is :strut | :wave | :motion) { continue }
      expect on_it.any(each => each.kind == :damper and each.value == 0.0)
      found += 1
    }
  }

  expect found > 50
}

// The nodes that struts and motions hold to this one.
fn held_to(bridge: Model, node: Size) -> Set<Size> {
  var held = Set.of([node])
  for _ in bridge.points {
    for component in bridge.components {
      (one, other) = component.nodes()
      if component.kind is :strut | :motion and (held.has(one) or held.has(other)) {
        held.extend([one, other])
      }
    }
  }

  held
}

test "a mass is dependent just if it's held to the ground or to an earlier mass" {
  for seed in 0..200 {
    bridge = samples.sprawl(seed)
    masses = bridge.components.filter(component => component.kind == :mass)
    expected = masses.filter(mass => held_to(bridge, mass.nodes().0).keys().any(node => {
      node == 0 or (node - 1 < mass.point and bridge.points[node - 1].has_mass)
    }))

    expect graph_of(bridge).stores(:dependent).filter(store => store.kind == :mass) == expected
  }
}
