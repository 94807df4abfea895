import ./analysis
import ./samples { chain, model_of }

fn panels_of(text: Str) -> List<Panel> { of_graph(analysis.graph_of(model_of(text)), true) }

test "a folded section is named for its first and last copies" {
  [_, middle, _] = panels_of(chain(9)) else panic("expected three panels")
  expect middle.run.copies() == 7
  expect middle.sections[0].names.map(names => names.arms[0]) == ["p2 … p8", "k3 … k9"]
}

test "a cable that passes over a fold still reaches its pontoon" {
  first = panels_of(chain(9) + "damper cable p1 p9")[0].sections[0]
  expect first.shape[2].arms.any(arm => arm.far_end == :junction(2, 0))
}

test "the panels account for every component" {
  for seed in 0..300 {
    text = samples.patchy_chain(seed)
    accounted = panels_of(text).sum(panel => {
      arms = panel.sections.flat_map(section => section.shape.flat_map(junction => junction.arms))
      panel.run.copies() * arms.count(arm => arm.far_end is :component(_, _))
    })

    expect accounted == model_of(text).components.size
  }
}

test "after folding, each junction is reached by the links that it had, in the same directions" {
  for seed in 0..300 {
    drawn = panels_of(samples.patchy_chain(seed)).flat_map(panel => panel.sections)
    var sent = List<(Int, Int, Int)>(), awaited = List<(Int, Int, Int)>()
    for at, section in drawn {
      for index, junction in section.shape {
        for arm in junction.arms {
          if arm.far_end is :earlier_section(_) { awaited.push((at, index, Int(arm.far_end_sets))) }
          if arm.far_end is :junction(distance, far) and distance > 0 {
            sent.push((at + distance, far, Int(arm.far_end_sets.opposite())))
          }
        }
      }
    }

    expect sent.sorted() == awaited.sorted()
  }
}
