// Describes a causal bond graph in words.
import unicode
import ./bond_graph { Junction, Quantity }
import ./causality { CausalGraph, Conflict }

pub fn summary(graph: CausalGraph) -> Text {
  independent = graph.stores(:independent).size.with_noun("independent energy store")
  dependent = graph.stores(:dependent).size.with_commas()
  counts = "{independent}, {dependent} dependent, {graph.conflict_count().with_noun("conflict")}"
  if graph.conflict_count() == 0 { counts } else { "{counts} (so the counts are provisional)" }
}

// Says where a conflict is and what's wrong there, as in "0-junction a–b: no link sets the force".
pub fn name_conflict(conflict: Conflict, shared: Quantity, junction_name: Str) -> Text {
  "{shared.symbol}-junction {junction_name}: {explain(conflict, shared)}"
}

fn explain(conflict: Conflict, shared: Quantity) -> Text {
  match conflict {
    :unset => "no link sets the {shared.name}"
    :contested => "several links set the {shared.name}"
  }
}

// Lists every junction, with what the far end of each of its links sets.
pub fn listing(title: Str, graph: CausalGraph) -> Text {
  var rows = List.filled(graph.junctions.size, List<List<Text>>())
  for causal in graph.links {
    near = causal.link.junction
    match causal.link.target {
      :junction(far) => {
        rows[near].push(row(label(graph.junctions[far]), causal.target_sets))
        rows[far].push(row(label(graph.junctions[near]), causal.target_sets.opposite()))
      }
      :component(component) => {
        element = component.kind.element
        var cells = row("{element.symbol} {component.name}", causal.target_sets)
        if causality.storage(element, causal.target_sets) is some(storage) {
          cells.push("{storage.name} store")
        }

        rows[near].push(cells)
      }
    }
  }

  var text = "{title}\n{summary(graph)}\n"
  for at, junction in graph.junctions {
    text.add("\n{label(junction)} shares one {junction.shares.name}")
    if graph.conflicts[at] is some(conflict) {
      text.add(". CONFLICT: {explain(conflict, junction.shares)}")
    }

    text.add("\n{unicode.format_table(rows[at], [])}")
  }

  text
}

fn label(junction: Junction) -> Text { "{junction.shares.symbol} {junction.name}" }

fn row(far_end: Str, sets: Quantity) -> List<Text> { ["  {far_end}", "sets the {sets.name}"] }
