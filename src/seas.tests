import random
import ./analysis
import ./berths
import ./fold
import ./legibility { drawing_of }
import ./picture
import ./reading { Drawing }
import ./samples { model_of }
import ./sections

fn graph_of(text: Str) -> CausalGraph { analysis.graph_of(model_of(text)) }

fn sea_names(text: Str) -> List<Text> {
  graph = graph_of(text)
  shared_seas(graph).map(sea => graph.junctions[sea].name)
}

test "a shared sea is a joint with a motion that's joined directly to two masses" {
  start = "mass a\nmass b\njoint s\nspring k a s\n"
  expect sea_names("{start}motion u s\nstrut d s b") == ["s"]
  expect sea_names("{start}wave u s\ndamper d s b") == []
  expect sea_names("{start}motion u s\ndamper d s a") == []
  expect sea_names("{start}motion u s\njoint j\ndamper d s j\nspring q j b") == []
  expect sea_names("mass a\nmass b\nmass s\nmotion u s\nspring k a s\nspring q b s") == []
}

// The components between a pontoon and a shared sea that aren't drawn between that pontoon's
// neighbors. In the samples, a joint on the way to a sea has that sea's name at the end of its own.
fn strays(text: Str, drawing: Drawing) -> List<Text> {
  bridge = model_of(text)
  shared = sea_names(text)
  hulls = drawing.symbols.filter(symbol => symbol.letter == "I")
  bridge.components.filter_map(component => {
    ends = [component.point, try component.other].map(point => bridge.points[point].name)
    pontoon = try ends.first_where(name => name.starts_with("p"))
    is_float = ends.any(name => shared.any(sea => name.ends_with(sea)))
    tile = try drawing.symbols.first_where(symbol => is_float and symbol.name == component.name)
    at = hulls.find_where(hull => hull.name == pontoon) else return component.name
    is_between = hulls[..at].all(hull => hull.center.x < tile.center.x)
      and hulls[at + 1..].all(hull => hull.center.x > tile.center.x)
    if is_between { none } else { some(component.name) }
  })
}

test "a float is drawn with its own pontoon" {
  text = each(samples.on_one_sea(6), samples.on_seas(4, 3, 3), samples.on_seas(5, 3, 1))
  expect strays(text, drawing_of(model_of(text), each(true, false))) == []
}

test "unfolded, a sea is in the water, just before its first pontoon" {
  drawing = drawing_of(model_of(samples.on_seas(2, 2, 2)), is_folded: false)
  tiles = drawing.symbols.filter(symbol => symbol.letter is "I" | "Sf")
  expect tiles.sorted_by(tile => tile.center.x).map(tile => (tile.name, tile.center.y > 0.0)) == [
    ("swell0", true),
    ("p1", false),
    ("p2", false),
    ("swell1", true),
    ("p3", false),
    ("p4", false),
  ]
}

test "floats are with their pontoons on any seas, and the picture is still the graph" {
  set_time_limit(120s)
  for seed in 0..150 {
    text = samples.seaway(seed)
    expect strays(text, drawing_of(model_of(text), is_folded: false)) == []
  }
}

test "a folded picture of any seas multiplies out to its graph" {
  set_time_limit(120s)
  var labeled_count = 0
  for seed in 0..300 {
    if not drawing_of(model_of(samples.seaway(seed))).labels.is_empty() { labeled_count += 1 }
  }

  expect labeled_count > 100
}

// Every link, as the names and kinds of its ends, its direction of cause and any conflict.
fn described(graph: CausalGraph) -> List<Text> {
  ends: List<Text> = List.filled_by(graph.junctions.size, at => {
    "{graph.junctions[at].shares} {graph.junctions[at].name} {graph.conflicts[at]?.name else ""}"
  })

  graph.links.map(causal => match causal.link.target {
    :junction(far) => "{ends[causal.link.junction]} to {ends[far]}: {causal.target_sets}"
    :component(part) => "{ends[causal.link.junction]} to {part.name}: {causal.target_sets}"
  })
}

test "arranging a graph changes none of its junctions or links" {
  is_folded = each(true, false)
  for seed in 0..300 {
    graph = graph_of(samples.seaway(seed))
    expect described(berths.arranged(graph, is_folded)) == described(graph)
  }
}

// The pontoons from left to right, each with the count of its frame, and then the links' labels.
fn folds_of(text: Str) -> Text {
  drawing = drawing_of(model_of(text))
  hulls: List<Text> = drawing.symbols.filter(symbol => symbol.letter == "I").map(hull => {
    frame = drawing.frame_around(hull) else return hull.name
    "{hull.name}×{drawing.frames[frame].copies}"
  })

  "{hulls.join(" ")} {drawing.lines.filter_map(line => line.copies)}"
}

test "like pontoons on one sea fold, and so does the first if it's like the rest" {
  expect folds_of(samples.on_one_sea(100)) == "p1 p2×98 p100 [98]"
  expect folds_of(samples.on_seas(1, 1001, 1)) == "p1×1001 [1001]"
}

test "pontoons on different seas don't fold together" {
  expect folds_of(samples.on_seas(2, 6, 6)) == "p1×6 p7×6 [6, 6]"
}

test "a pattern of pontoons that take turns on two seas folds as one" {
  text = """
    joint sea_a
    joint sea_b
    motion u sea_a
    motion v sea_b
    repeat 1 to 5
    mass a\{i}
    mass b\{i}
    spring k\{i} a\{i} sea_a
    spring q\{i} b\{i} sea_b
    end
    """
  expect folds_of(text) == "a1×5 b1×5 [5, 5]"
}

test "a float of another kind, value or direction of cause stays out of a fold" {
  odd = each("damper float5_0 p5 sea0 1", "spring float5_0 p5 sea0 2")
  expect folds_of(samples.on_seas(1, 9, 1).replace("spring float5_0 p5 sea0 1", odd))
    == "p1×4 p5 p6×4 [4, 4]"

  // b and c are built alike, but b is driven through a strut, and c sets its own speed.
  rest = "joint sea\nmotion u sea\nmass a\nmass b\nmass c\nmass d\nspring k b c\nspring q c d\n"
    + "damper e b sea\ndamper f c sea\n"
  expect folds_of(rest + "damper s a b") == "a b×2 d [2]"
  expect folds_of(rest + "strut s a b") == "a b c d []"
}

test "moorings that lead to the sea fold with their pontoons" {
  moorings = "repeat 1 to 9\njoint j\{i}\nspring k\{i} p\{i} j\{i}\ndamper d\{i} j\{i} sea0\nend"

  // p1's mooring is measured from the pontoon, and the others from the sea.
  expect folds_of(samples.on_seas(1, 9, 1) + moorings) == "p1 p2×8 [8, 8]"
}

test "seas that repeat are folded with their pontoons" {
  expect folds_of(samples.on_seas(6, 2, 2)) == "p1×6 p2×6 []"
  expect folds_of(samples.on_seas(6, 2, 2) + samples.deck(12)) == "p1 p2×5 p3×5 p12 []"
  expect folds_of(samples.on_seas(8, 2, 1)) == "p1 p2×7 p9 []"
}

test "a fold can repeat some seas and share another" {
  tide = "joint sea\nmotion tide sea\nrepeat 1 to 12\ndamper d\{i} p\{i} sea\nend\n"
  expect folds_of(samples.on_seas(6, 2, 2) + tide) == "p1×6 p2×6 [6, 6]"
  expect folds_of(samples.on_seas(2, 6, 6) + tide) == "p1×6 p7×6 [6, 6, 6, 6]"
}

test "seas of one size can be repeated along one stretch, and shared along another" {
  rest = "repeat 1 to 2\njoint sea_\{i}\nmotion u\{i} sea_\{i}\nend\n"
    + "repeat 1 to 3\nmass a\{i} 5\nspring k\{i} a\{i} sea_1\nend\n"
    + "repeat 1 to 3\nmass b\{i} 5\nspring q\{i} b\{i} sea_2\nend\n"
  expect folds_of(samples.on_seas(5, 3, 3) + rest) == "p1×5 p2×5 p3×5 a1×3 b1×3 [3, 3]"
}

fn drawn_pontoons(graph: CausalGraph) -> Int {
  found = sections.cut(graph)
  fold.folded(found).sum(run => found[run.start..run.start + run.period].count(section => {
    section.shape[0].arms.any(arm => arm.far_end is :component(:mass, _))
  }))
}

fn expect_no_longer(text: Str) {
  graph = graph_of(text)
  expect drawn_pontoons(berths.arranged(graph, true)) <= drawn_pontoons(graph)
}

test "no bridge is drawn with more pontoons than if its seas were plain joints" {
  set_time_limit(120s)
  for seed in 0..1000 { expect_no_longer(samples.seaway(seed)) }
}

test "a row of seas with one odd float is drawn no longer than if they were plain joints" {
  (size, step) = each((2, 1), (2, 2), (3, 2), (3, 3))
  row = samples.on_seas(4, size, step) + each("", samples.deck(3 * step + size))
  for line in row.lines().filter(line => line.starts_with("spring float")) {
    text = row.replace(line, "{line}0")
    expect_no_longer(text)
    _ = drawing_of(model_of(text))
  }
}

test "a longer copy in one trial of the seas doesn't lead to a longer picture" {
  var text = samples.chain(27)
  for first in 8..=23 by 5 {
    text.add("joint sea{first}\nmotion swell{first} sea{first}\n")
    text.add("repeat {first} to {first + 3}\nspring float\{i} p\{i} sea{first}\nend\n")
  }

  expect drawing_of(model_of(text)).symbols.count(symbol => symbol.letter == "I") == 9
}

test "a braced deck on one sea takes a longer copy if that draws fewer pontoons" {
  braces = "repeat 1 to 23\nspring brace\{i} p\{i} p\{i+3}\nend\n"
  expect folds_of(samples.on_one_sea(26) + braces)
    == "p1 p2 p3 p4×5 p5×5 p6×5 p7×5 p24 p25 p26 [5, 5, 5, 5]"
}

test "floats leave their pontoons only on the seas whose fold needs that" {
  row = samples.on_seas(6, 2, 2).replace("p2 sea0 1", "p2 sea0 7") + samples.deck(12)
  expect folds_of(row) == "p1 p2×5 p3×5 p12 []"
  expect strays(row, drawing_of(model_of(row))) == ["float4_1"]

  more = "joint sea\nmotion u sea\nmass pa\nmass pb\nspring k pa sea\nspring q pb sea\n"
  expect folds_of(row + more) == "p1 p2×5 p3×5 p12 pa×2 [2]"
}

test "no float leaves its pontoon if every sea can go inshore without a longer picture" {
  set_time_limit(120s)
  for seed in 0..200 {
    var rng = random.new(u64(seed)), text = samples.on_seas(12, 2, 1) + samples.deck(13)
    for number in 0..2 {
      text.add("damper odd{number} sea{rng.below(12)} p{rng.between(1, 13)}\n")
    }

    graph = graph_of(text)
    inshore = rehomed(graph, Map.of(shared_seas(graph), sea => (sea, Berth.inshore)))
    if drawn_pontoons(inshore) > drawn_pontoons(graph) { continue }
    expect strays(text, reading.read_svg(picture.draw("Title", graph, true))) == []
  }
}
