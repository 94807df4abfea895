// Writes a bridge's steady motion in waves as CSV. Names need no quotes, since they're plain words.
import ./causality { CausalGraph }
import ./figures { Figures, Measured, printed }
import ./model { Kind, Model }
import ./periods { Period, Periods, Sweep }
import ./report
import ./steady { Equations }

// Why a model that has no mistake in it still gets no figures.
pub data Refusal { message: Text }

// The graph has to be the bridge's own.
pub fn csv(bridge: Model, graph: CausalGraph, asked: Periods) -> Text {
  proved require model.has_values(bridge)
  claim if succeeds {
    every conflict in graph.conflicts { conflict is none }
  }

  require_no_conflict(graph)
  equations = Equations(bridge)
  match asked {
    :one(period) => component_rows(bridge, trusted(bridge, equations, period))
    :sweep(sweep) => period_rows(bridge, equations, sweep)
  }
}

fn require_no_conflict(graph: CausalGraph) {
  for at, junction in graph.junctions {
    conflict = graph.conflicts[at] else continue
    fail Refusal {
      message: "conflict at {report.name_conflict(conflict, junction.shares, junction.name)}",
    }
  }
}

fn trusted(bridge: Model, equations: Equations, period: Period) -> Measured {
  figures.measure(bridge, equations, period) else fail Refusal {
    message: "no trustworthy figures at {period} s: a resonance, a spring or damper so stiff that "
      + "it should be a strut, or values out of range",
  }
}

fn component_rows(bridge: Model, measured: Measured) -> Text {
  var text = "name,kind,travel_m,force_N,power_W\n"
  for at, component in bridge.components {
    travel = printed(measured.components[at].travel, measured.floors.travel)
    force = printed(measured.components[at].force, measured.floors.force)
    power = printed(measured.components[at].power, measured.floors.power)
    text.add("{component.name},{component.kind.name},{travel},{force},{power}\n")
  }

  text
}

fn period_rows(bridge: Model, equations: Equations, sweep: Sweep) -> Text {
  masses = positions_of(bridge, [:mass])
  parts = positions_of(bridge, [:spring, :damper, :strut])
  var text = "period_s,mass,travel_m,part,force_N,lost_W\n"
  for period in sweep.periods() {
    measured = trusted(bridge, equations, period)
    mass = leader_cells(bridge, measured, masses, each => each.travel)
    part = leader_cells(bridge, measured, parts, each => each.force)
    text.add("{period},{mass},{part},{printed(measured.lost, measured.floors.power)}\n")
  }

  text
}

fn positions_of(bridge: Model, kinds: [Kind]) -> List<Int> {
  List
    .filled_by(bridge.components.size, at => at)
    .filter(at => kinds.has(bridge.components[at].kind))
}

// The name and the figure of the earliest candidate whose figure prints as the largest does.
fn leader_cells(
  bridge: Model,
  measured: Measured,
  candidates: [Int],
  figure: fn(Figures) -> F64,
) -> Text {
  floor = figure(measured.floors)
  most = steady.largest(candidates, at => figure(measured.components[at]))
  cell = printed(most, floor)
  leader = candidates.first_where(at => printed(figure(measured.components[at]), floor) == cell)
    else return ","
  "{bridge.components[leader].name},{cell}"
}
