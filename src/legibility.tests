// What a picture owes its reader, checked on the SVG alone and against the bridge's graph.
import ./analysis
import ./berths
import ./causality { CausalGraph }
import ./fold { Run }
import ./lettering
import ./model { Model }
import ./multiplying
import ./picture
import ./reading { Drawing, Line, Symbol }
import ./sections

const max_end_gap = 30.0  // This limit comes from the owner.
const stroke_width = 3.0
const line_width = 1.5
const label_half_height = 5.0
const clear_water = 5.0  // Things that are any closer seem to touch.

// A link, by the names of its symbols. The one with the causal stroke is named twice.
pub data Bond { tail: Text, head: Text, stroked: Text, copies: Int? = none }

// Draws a bridge, and returns the picture once it's been checked.
pub fn drawing_of(bridge: Model, is_folded: Bool = true, title: Str = "Title") -> Drawing {
  checked(picture.draw(title, analysis.graph_of(bridge), is_folded), bridge, is_folded)
}

// Reads a bridge's picture back, and expects it to have no faults.
pub fn checked(svg: Str, bridge: Model, is_folded: Bool) -> Drawing {
  drawing = reading.read_svg(svg)
  expect faults(drawing, bridge, is_folded) == []
  drawing
}

// Says what's wrong with a bridge's picture, if anything.
fn faults(drawing: Drawing, bridge: Model, is_folded: Bool) -> List<Text> {
  graph = berths.arranged(analysis.graph_of(bridge), is_folded)
  all_sections = sections.cut(graph)
  runs = if is_folded { fold.folded(all_sections) } else { fold.unfolded(all_sections) }
  drawn = drawing.lines.map(line => bond_of(drawing, line))
  var found = List<Text>()
  for at, line in drawing.lines { found += line_faults(drawing, line, drawn[at]) }
  found += crowding(drawing, drawn)
  found += cramped_words(drawing)
  found += unclear_labels(drawing)
  found += wrong_marks(drawing, drawn)
  found += misplaced_symbols(drawing, drawn, bridge)
  found += lettering.faults(drawing, drawn, bridge, graph)
  found += multiplying.faults(drawing, drawn, graph)
  if not is_folded and not drawing.frames.is_empty() { found.push("it's folded") }
  if described(drawn) != described(bonds(graph, runs)) {
    found.push("the links aren't the graph's")
  }

  found
}

fn Bond.label(self) -> Text { "{@tail} to {@head}" }

fn described(bonds: [Bond]) -> List<Text> {
  bonds.map(bond => "{bond.label()}, stroked at {bond.stroked}, for {bond.copies else 1}").sorted()
}

fn bond_of(drawing: Drawing, line: Line) -> Bond {
  tail = drawing.nearest(line.tail()).name
  head = drawing.nearest(line.head()).name
  middle = (line.stroke.from + line.stroke.to).scale(0.5)
  is_at_head = (middle - line.head()).length() < 0.2
  expect is_at_head or (middle - line.tail()).length() < 0.2
  Bond { tail, head, stroked: if is_at_head { head } else { tail }, copies: line.copies }
}

fn line_faults(drawing: Drawing, line: Line, bond: Bond) -> List<Text> {
  var found = List<Text>()
  if [line.tail(), line.head()].any(end => drawing.nearest(end).distance(end) > max_end_gap) {
    found.push("{bond.label()} stops short")
  }

  segments = line.segments()
  for symbol in drawing.symbols {
    room = if symbol.name == bond.tail or symbol.name == bond.head { 0.0 } else { clear_water }
    if segments.any(segment => symbol.distance(segment.nearest(symbol.center)) <= room) {
      found.push("{bond.label()} runs through {symbol.name}")
    }
  }

  if drawing.captions.any(caption => segments.any(segment => segment.gap(caption) <= clear_water)) {
    found.push("{bond.label()} runs through a caption")
  }

  if not line.course.all(point => drawing.shows(point, clear_water)) {
    found.push("{bond.label()} leaves the water and the sky")
  }

  found
}

fn crowding(drawing: Drawing, drawn: [Bond]) -> List<Text> {
  var found = List<Text>()
  for at, line in drawing.lines {
    for earlier, other in drawing.lines[..at] {
      if line.stroke.gap(other.stroke) <= stroke_width {
        found.push("the strokes of {drawn[earlier].label()} and {drawn[at].label()} touch")
      }

      if line.is_struck_by(other) or other.is_struck_by(line) {
        found.push("{drawn[earlier].label()} and {drawn[at].label()} seem to share a stroke")
      }

      if line.runs_into(other) or other.runs_into(line) {
        found.push("{drawn[earlier].label()} merges with {drawn[at].label()}")
      }
    }
  }

  found
}

fn cramped_words(drawing: Drawing) -> List<Text> {
  var found = List<Text>()
  for at, caption in drawing.captions {
    if drawing.captions[..at].any(other => other.gap(caption) <= clear_water) {
      found.push("two captions run together")
    }

    if not drawing.shows(caption.from, clear_water) or not drawing.shows(caption.to, clear_water) {
      found.push("a caption is cut off")
    }
  }

  if drawing.heading_right > drawing.bottom_right.x { found.push("the heading is cut off") }
  found
}

// A label is close above one link, and well clear of all else.
fn unclear_labels(drawing: Drawing) -> List<Text> {
  var found = List<Text>()
  room = label_half_height + clear_water
  for at, label in drawing.labels {
    near = drawing.lines.map(line => line.gap(label)).filter(gap => gap < 22.0)
    if near.size != 1 or not (room <= near[0] <= 12.0) { found.push("a label has no single link") }
    if (drawing.captions + drawing.labels[..at]).any(words => words.gap(label) <= 2.0 * room)
        or drawing.symbols.any(symbol => symbol.distance(label.nearest(symbol.center)) <= 30.0)
        or drawing.frames.any(frame => {
          frame.left - clear_water < label.to.x and label.from.x < frame.right + clear_water
        }) {
      found.push("a label is crowded")
    }

    if not drawing.shows(label.from, room) or not drawing.shows(label.to, room) {
      found.push("a label is cut off")
    }
  }

  if drawing.explains_labels == drawing.labels.is_empty() { found.push("the key is wrong") }
  found
}

fn Line.is_struck_by(self, other: Line) -> Bool {
  @segments().any(segment => segment.gap(other.stroke) <= line_width)
}

// Links may cross, but one that ends or turns on another can't be told from it.
fn Line.runs_into(self, other: Line) -> Bool {
  other.segments().any(segment => @course.any(point => segment.distance(point) <= clear_water))
}

// Every symbol is in view and clear of the others, and the masses are on the backbone in order.
fn misplaced_symbols(drawing: Drawing, drawn: [Bond], bridge: Model) -> List<Text> {
  var found = List<Text>()
  for at, symbol in drawing.symbols {
    room = symbol.half_width + clear_water
    if not drawing.shows(symbol.center, room) { found.push("{symbol.name} is out of view") }
    if drawing.symbols[..at].any(other => other.distance(symbol.center) <= room) {
      found.push("{symbol.name} touches another symbol")
    }
  }

  hulls = bridge.components.filter_map(component => {
    if component.kind != :mass { return none }
    bond = try drawn.first_where(each => each.head == component.name)
    drawing.symbols.first_where(symbol => symbol.name == bond.tail)?.center
  })

  if hulls.any(hull => hull.y != 0.0) or not hulls.map(hull => hull.x).is_sorted() {
    found.push("the masses aren't on the backbone in their order")
  }

  found
}

// The end with the stroke sets the speed, so a 1-junction's setter is stroked at its far end.
pub fn setter_count(junction: Symbol, drawn: [Bond]) -> Int {
  drawn.count(bond => {
    (bond.tail == junction.name or bond.head == junction.name)
      and (bond.stroked == junction.name) == (junction.letter == "0")
  })
}

fn wrong_marks(drawing: Drawing, drawn: [Bond]) -> List<Text> {
  drawing.symbols.filter_map(symbol => {
    if not symbol.is_junction() { return none }
    count = setter_count(symbol, drawn)
    if (count == 1) != symbol.is_conflict() { return none }
    some("{symbol.name} is set by {count} links")
  })
}

// Which run a junction is in, which junction stands for it in the picture, and whether that's
// itself.
type StandIn { run: Size, name: Text, is_shown: Bool }

fn stand_ins(graph: CausalGraph, runs: [Run]) -> List<StandIn> {
  var found = List<StandIn>(), shown_count = 0
  for index, run in runs {
    count = graph.junctions.count(junction => run.start <= junction.section < run.end)
    per_copy = count / run.copies()
    for at in 0..count {
      name = "#{shown_count + at % per_copy}"
      found.push(StandIn { run: index, name, is_shown: at < per_copy })
    }

    shown_count += per_copy
  }

  found
}

// The links that a picture has to show: those within each run's first copy, and those between runs.
// The first copy's link to an offshore sea stands for those of all the copies.
fn bonds(graph: CausalGraph, runs: [Run]) -> List<Bond> {
  shown = stand_ins(graph, runs)
  graph.links.filter_map(causal => {
    near = shown[causal.link.junction]
    far = match causal.link.target {
      :junction(target) => shown[target]
      :component(component) => StandIn { ..near, name: component.name }
    }

    if near.run == far.run and not (near.is_shown and far.is_shown) { return none }
    is_at_sea = causal.link.junctions().any(at => graph.junctions[at].is_offshore)
    if is_at_sea and not (near.is_shown and far.is_shown) { return none }
    count = runs[min(near.run, far.run)].copies()
    copies: Int? = if is_at_sea and count > 1 { count } else { none }
    stroked = if causal.target_sets == :speed { far.name } else { near.name }
    if causal.link.target.supplies_power() {
      some(Bond { tail: far.name, head: near.name, stroked, copies })
    } else {
      some(Bond { tail: near.name, head: far.name, stroked, copies })
    }
  })
}
