import ./build
import ./fold
import ./panels
import ./samples
import ./simplify

// Reads the drawn links as a person would, and checks each junction's mark against them.
fn expect_marks_match_strokes(all_sections: [Section]) {
  shown = panels.from_runs(all_sections, fold.folded(all_sections))
  drawn = shown.flat_map(panel => panel.sections)
  placed = layout.arrange(shown)
  wires = route(drawn, placed)
  for at, section in drawn {
    for index, junction in section.shape {
      spot = placed.junctions[at][index].spot
      setters = wires.count(wire => {
        receiver = if wire.head_sets == junction.shares { wire.tail } else { wire.head }
        receiver.spot == spot
      })

      expect (setters == 1) == (junction.conflict is none)
      expect wires.count(wire => wire.tail.spot == spot or wire.head.spot == spot)
        == junction.arms.size
    }
  }

  expect draw(drawn, placed).text().count("class='cause'") == wires.size
}

test "in the picture, one link sets each junction unless it's marked" {
  for seed in 0..300 {
    graph = causality.assign(simplify.simplified(build.from_model(samples.tangle(seed))))
    expect_marks_match_strokes(sections.cut(graph))
  }
}

test "that's still so where sections are folded" {
  for seed in 0..200 {
    expect_marks_match_strokes(samples.sections_of(samples.patchy_chain(seed)))
  }
}

test "two cables to one pontoon arrive at different angles" {
  drawn = samples.sections_of(samples.chain(4) + "spring a p1 p4\nspring b p2 p4")
  placed = layout.arrange(panels.from_runs(drawn, fold.unfolded(drawn)))
  angles = angles_by_spot(route(drawn, placed))
  around = angles.get(placed.junctions[3][0].spot) else panic("p4 has links")
  expect around.size == 4 and around[0] < around[1] < around[2] < around[3]
}
