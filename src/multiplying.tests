// Multiplies a picture's folds out, and compares what that gives with the bridge's whole graph. It
// goes by the frames and the counts in the picture, and knows nothing of how the folds were found.
import ./causality { CausalGraph }
import ./legibility { Bond }
import ./lettering
import ./reading { Drawing, Symbol }

// A junction in the picture, and the position in the whole graph of each copy that it stands for.
type Drawn { symbol: Symbol, frame: Size?, has_mass: Bool, copies: List<Int> = [] }

// Something that's so of a whole graph. The name is a component's, and a fold only gives the names
// in its first and last copies.
type Fact { words: Text, name: Text? = none }

pub fn faults(drawing: Drawing, bonds: [Bond], graph: CausalGraph) -> List<Text> {
  junctions = multiplied(drawing, bonds)
  shown = facts_of_picture(drawing, bonds, junctions)
  actual = facts_of_graph(graph)
  var found = List<Text>(), surplus = Map<Text, Int>()
  for fact in shown { surplus.get_or_insert(fact.words, 0) += 1 }
  for fact in actual { surplus.get_or_insert(fact.words, 0) -= 1 }
  for words, count in surplus {
    if count != 0 {
      found.push("multiplied out, it has {count} too many of: {words}")
    }
  }

  for fact in shown {
    if fact.name is some(name) and not actual.has(fact) { found.push("{name} is misnamed") }
  }

  if drawing.summary != summary(shown) { found.push("the counts should be {summary(shown)}") }
  if drawing.warnings != warnings(junctions, bonds, graph) { found.push("the warnings are wrong") }
  found
}

fn multiplied(drawing: Drawing, bonds: [Bond]) -> List<Drawn> {
  masses = drawing.symbols.filter(symbol => symbol.letter == "I").map(symbol => symbol.name)
  once = drawing.symbols.filter(symbol => symbol.is_junction()).map(symbol => Drawn {
    symbol,
    frame: drawing.frame_around(symbol),
    has_mass: bonds.any(bond => bond.tail == symbol.name and masses.has(bond.head)),
  })

  var junctions = List<Drawn>(), start = 0
  for stretch in once.chunks_by(junction => junction.frame) {
    count = if stretch[0].frame is some(frame) { drawing.frames[frame].copies } else { 1 }
    for at, junction in stretch {
      copies = List.filled_by(count, number => start + number * stretch.size + at)
      junctions.push(Drawn { ..junction, copies })
    }

    start += count * stretch.size
  }

  junctions
}

fn facts_of_picture(drawing: Drawing, bonds: [Bond], junctions: [Drawn]) -> List<Fact> {
  var facts = List<Fact>(), pontoons = List<Int>()
  for junction in junctions {
    if junction.has_mass { pontoons += junction.copies }
    for at in junction.copies {
      facts.push(junction_fact(at, junction.symbol.letter, junction.symbol.is_conflict()))
    }
  }

  pontoons.sort()
  for bond in bonds {
    ends = junctions.filter(junction => [bond.tail, bond.head].has(junction.symbol.name))
    near = ends[0]
    leaves = bond.tail == near.symbol.name
    far_sets_speed = bond.stroked != near.symbol.name
    if bond.copies is some(count) { expect count == near.copies.size and ends[1].frame is none }
    for number, at in near.copies {
      if ends.get(1) is some(far) {
        target = if bond.copies is none {
          far_copy(junctions, pontoons, near, number, far)
        } else {
          far.copies[0]
        }

        facts.push(link_fact(at, "junction {target}", leaves, far_sets_speed))
        continue
      }

      name = if leaves { bond.head } else { bond.tail }
      tile = drawing.symbols.first_where(each => each.name == name) else panic("no {name}")
      expect drawing.frame_around(tile) == near.frame
      mark = drawing.legend.get(tile.look) else "nothing"
      far_end = component_words(tile.letter, lettering.amount(tile), mark)
      fact = link_fact(at, far_end, leaves, far_sets_speed)
      facts.push(Fact { ..fact, name: name_in_copy(tile, number, near.copies.size) })
    }
  }

  facts
}

// Where an unlabeled link from one copy of `near` leads. One out of a frame is the last copy's, and
// from any other copy it reaches the same place on the pontoon that's as many ahead.
fn far_copy(junctions: [Drawn], pontoons: [Int], near: Drawn, number: Int, far: Drawn) -> Int {
  if far.frame == near.frame { return far.copies[number] }
  per_copy = junctions.count(junction => junction.frame == near.frame and junction.has_mass)
  reached = pontoons.find_last_where(at => at <= far.copies[0]) else panic("it has no pontoon")
  pontoons[reached - (near.copies.size - 1 - number) * per_copy] + far.copies[0] - pontoons[reached]
}

fn name_in_copy(tile: Symbol, number: Int, copies: Int) -> Text? {
  if number == 0 { return tile.name }
  if number < copies - 1 { return none }
  tile.caption[1].trim_prefix("… ")
}

fn facts_of_graph(graph: CausalGraph) -> List<Fact> {
  var facts = List.filled_by(graph.junctions.size, at => {
    letter = if graph.junctions[at].shares == :speed { "1" } else { "0" }
    junction_fact(at, letter, graph.conflicts[at] is not none)
  })

  for causal in graph.links {
    near = causal.link.junction
    sets_speed = causal.target_sets == :speed
    facts.push(match causal.link.target {
      :junction(far) if near < far => link_fact(near, "junction {far}", true, sets_speed)
      :junction(far) => link_fact(far, "junction {near}", false, not sets_speed)
      :component(component) => {
        (letter, unit) = lettering.letter_and_unit(component.kind)
        mark = lettering.mark(component.kind, sets_speed)
        far_end = component_words(letter, lettering.written_amount(component, unit), mark)
        leaves = component.kind is not :wave | :motion
        Fact { ..link_fact(near, far_end, leaves, sets_speed), name: component.name }
      }
    })
  }

  facts
}

fn junction_fact(at: Int, letter: Str, is_conflict: Bool) -> Fact {
  Fact { words: "junction {at} is a {letter}{if is_conflict { " in conflict" } else { "" }}" }
}

fn link_fact(junction: Int, far_end: Str, leaves: Bool, sets_speed: Bool) -> Fact {
  way = if leaves { "to" } else { "from" }
  sets = if sets_speed { "speed" } else { "force" }
  Fact { words: "junction {junction} has a link {way} {far_end}, which sets the {sets}" }
}

fn component_words(letter: Str, amount: Str, mark: Str) -> Text { "{letter} {amount} ({mark})" }

fn summary(facts: [Fact]) -> Text {
  [independent, dependent, conflicts] = [
    "(independent store)",
    "(dependent store)",
    "in conflict",
  ].map(words => facts.count(fact => fact.words.contains(words)))
    else panic("there are three counts")
  stores = independent.with_noun("independent energy store")
  caution = if conflicts > 0 { " (so the counts are provisional)" } else { "" }
  "{stores}, {dependent} dependent, {conflicts.with_noun("conflict")}{caution}"
}

// Each conflict that's drawn has a line in the heading, which agrees with the strokes around it.
fn warnings(junctions: [Drawn], bonds: [Bond], graph: CausalGraph) -> List<Text> {
  junctions.filter(junction => junction.symbol.is_conflict()).map(junction => {
    names = junction.copies.map(at => graph.junctions[at].name)
    name: Text = if names.size == 1 { names[0] } else { "{names[0]} … {names[names.size - 1]}" }
    is_unset = legibility.setter_count(junction.symbol, bonds) == 0
    subject = if is_unset { "no link sets" } else { "several links set" }
    shared = if junction.symbol.letter == "1" { "speed" } else { "force" }
    "Conflict at {junction.symbol.letter}-junction {name}: {subject} the {shared}"
  })
}
