import ./analysis
import ./lettering
import ./samples

// What a listing has to say about a junction, with single spaces. Its rows may come in any order.
fn expected_entry(graph: CausalGraph, at: Size) -> (Text, List<Text>) {
  labels: List<Text> = graph.junctions.map(junction => {
    "{if junction.shares == :speed { 1 } else { 0 }} {junction.name}"
  })

  var rows = List<Text>()
  for causal in graph.links {
    sets_speed = causal.target_sets == :speed
    near = causal.link.junction
    match causal.link.target {
      :junction(far) if near == at => rows.push("{labels[far]} {sets(sets_speed)}")
      :junction(far) if far == at => rows.push("{labels[near]} {sets(not sets_speed)}")
      :component(component) if near == at => {
        (letter, _) = lettering.letter_and_unit(component.kind)
        row = "{letter} {component.name} {sets(sets_speed)} {lettering.mark(component.kind, sets_speed)}"
        rows.push(row.trim_suffix(" nothing"))
      }
      else => {}
    }
  }

  shared = if graph.junctions[at].shares == :speed { "speed" } else { "force" }
  ending: Text = match rows.count(row => row.contains("sets the {shared}")) {
    0 => ". CONFLICT: no link sets the {shared}"
    1 => ""
    else => ". CONFLICT: several links set the {shared}"
  }

  ("{labels[at]} shares one {shared}{ending}", rows.sorted())
}

fn sets(is_speed: Bool) -> Str {
  if is_speed { "sets the speed" } else { "sets the force" }
}

test "any bridge's listing is its graph, and marks just the conflicts that its own rows show" {
  for seed in 0..400 {
    graph =
      analysis.graph_of(if seed % 4 == 0 { samples.sprawl(seed) } else { samples.tangle(seed) })
    entries = listing("Title", graph).trim().split_text("\n\n").list()
    expect entries.size == 1 + graph.junctions.size
    for at, entry in entries[1..] {
      lines = entry.lines().map(line => line.words().list().join(" "))
      expect (lines[0], lines[1..].sorted()) == expected_entry(graph, at)
    }
  }
}
