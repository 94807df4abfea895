// Writes a bridge's steady motion in waves as CSV. Names need no quotes, since they're plain words.
import ./causality { CausalGraph }
import ./figures { Measured, printed }
import ./model { Model }
import ./periods { Period, Periods }
import ./report
import ./statements { Mistake }
import ./steady { Equations }

// The bridge has to have all of its values, and the graph has to be its own.
pub fn csv(bridge: Model, graph: CausalGraph, asked: Periods) -> Text {
  require_no_conflict(graph)
  equations = Equations(bridge)
  match asked {
    :one(period) => component_rows(bridge, trusted(bridge, equations, period))
  }
}

fn require_no_conflict(graph: CausalGraph) {
  for at, junction in graph.junctions {
    conflict = graph.conflicts[at] else continue
    place = "{junction.shares.symbol}-junction {junction.name}"
    fail Mistake {
      line_number: none,
      message: "conflict at {place}: {report.explain(conflict, junction.shares)}",
    }
  }
}

fn trusted(bridge: Model, equations: Equations, period: Period) -> Measured {
  figures.measure(bridge, equations, period) else fail Mistake {
    line_number: none,
    message: "resonance at {period} s: rounding or overflow leaves the figures untrustworthy",
  }
}

fn component_rows(bridge: Model, measured: Measured) -> Text {
  var text = "name,kind,travel_m,force_N,power_W\n"
  for at, component in bridge.components {
    travel = printed(measured.components[at].travel, measured.floors.travel)
    force = printed(measured.components[at].force, measured.floors.force)
    power = printed(measured.components[at].power, measured.floors.power)
    text.add("{component.name},{component.kind.name},{travel},{force},{power}\n")
  }

  text
}
