// Bridges for the tests of other modules, and a short way to write down a graph.
import random
import ./analysis
import ./bond_graph { BondGraph }
import ./model { Component, Model }
import ./parser
import ./sections { Section }

// Reads a model as the command does, with all of its text in one piece.
pub fn model_of(text: Str) -> Model {
  var unread: List<u8>? = copy text.bytes
  parser.parse(() => unread.take(), needs_values: false)
}

// Lists each link as its two ends. A junction is written as its symbol and its name.
pub fn link_ends(graph: BondGraph) -> List<Text> {
  labels: List<Text> = graph.junctions.map(junction => "{junction.shares.symbol}:{junction.name}")
  graph.links.map(link => match link.target {
    :junction(target) => "{labels[link.junction]} {labels[target]}"
    :component(component) => "{labels[link.junction]} {component.name}"
  })
}

// Up to six points, connected at random, with loops, loose ends and sources that clash.
pub fn tangle(seed: Size) -> Model {
  var rng = random.new(u64(seed))
  loop {
    point_count = 1 + rng.below(6)
    var text = ""
    for point in 0..point_count {
      mass = 1 + rng.below(1_000_000)
      text.add(if rng.below(2) == 0 { "mass p{point} {mass}\n" } else { "joint p{point}\n" })
    }

    for number in 0..=rng.below(2 * point_count) {
      one = rng.below(point_count)
      other = rng.below(point_count)
      ends: Text = if one == other { "p{one} ground" } else { "p{one} p{other}" }
      value = 1 + rng.below(1_000_000)
      text.add(match rng.below(10) {
        0 => "wave c{number} p{one} {value}\n"
        1 => "motion c{number} p{one} {value}\n"
        2 | 3 => "strut c{number} {ends}\n"
        4 | 5 => "damper c{number} {ends} {value}\n"
        else => "spring c{number} {ends} {value}\n"
      })
    }

    return model_of(text) catch mistake {
      if not mistake.message.starts_with("nothing connects") { panic("a sample is malformed") }
      continue
    }
  }
}

// From 7 to 40 points, mostly joined to their near neighbors, so that there are long chains and
// rings of joints. Each bridge has its own share of masses, of struts and of sources, since at one
// fixed rate nearly every large bridge would have a conflict.
pub fn sprawl(seed: Size) -> Model {
  var rng = random.new(u64(seed)), text = "mass p0\n", pairs = List<(Int, Int)>()
  point_count = rng.between(7, 40)
  mass_share = rng.float()
  for point in 1..point_count {
    text.add(if rng.chance(mass_share) { "mass p{point} {point}\n" } else { "joint p{point}\n" })
    pairs.push((point, point - 1 - rng.below(1 + rng.below(point))))
  }

  for _ in 0..rng.below(point_count) {
    one = rng.below(point_count)
    pairs.push((one, if rng.chance(0.4) { one } else { rng.below(point_count) }))
  }

  rng.shuffle(edit pairs)
  strut_share = 0.6 * rng.float()
  source_share = rng.float()
  for number, (one, other) in pairs {
    ends: Text = if one == other { "p{one} ground" } else { "p{one} p{other}" }
    value = rng.between(1, 1_000_000)
    text.add(
      if one == other and rng.chance(source_share) {
        "{["wave", "motion"][rng.below(2)]} c{number} p{one} {value - 500_000}\n"
      } else if rng.chance(strut_share) {
        "strut c{number} {ends}\n"
      } else {
        "{["spring", "spring", "damper"][rng.below(3)]} c{number} {ends} {value}\n"
      }
    )
  }

  model_of(text) catch _ { panic("a sample is malformed") }
}

pub fn sections_of(text: Str) -> List<Section> { sections.cut(analysis.graph_of(model_of(text))) }

// Masses p1, p2 and so on, each joined to the next by a spring.
pub fn chain(count: Int) -> Text {
  "repeat 1 to {count}\nmass p\{i}\nend\nrepeat 2 to {count}\nspring k\{i} p\{i-1} p\{i}\nend\n"
}

// A chain, with a few more components that each repeat along some stretch of it.
pub fn patchy_chain(seed: Size) -> Text {
  var rng = random.new(u64(seed)), text = chain(24)
  for patch in 0..rng.below(4) {
    kind = ["spring", "damper", "strut"][rng.below(3)]
    span = [0, 1, 1, 2, 3, 15][rng.below(6)]
    first = 1 + rng.below(24 - span)
    for at in first..=first + rng.below(25 - span - first) by 1 + rng.below(3) {
      other: Text = if span == 0 { "ground" } else { "p{at + span}" }
      text.add("{kind} c{patch}_{at} p{at} {other}\n")
    }
  }

  text
}

// Up to ten points with dozens of components, which gather at the first few. Some names are long,
// so that rows are uneven.
pub fn busy(seed: Size) -> Text {
  var rng = random.new(u64(seed)), text = "mass p0\n"
  point_count = 2 + rng.below(9)
  for point in 1..point_count {
    text.add(if rng.below(2) == 0 { "mass p{point}\n" } else { "joint p{point}\n" })
    text.add("spring k{point} p{rng.below(point)} p{point}\n")
  }

  for number in 0..rng.below(40) {
    one = rng.below(1 + rng.below(point_count))
    other = rng.below(point_count)
    ends: Text = if one == other { "p{one} ground" } else { "p{one} p{other}" }
    name = "c{number}" + "_long".repeat([0, 0, 0, 0, 2, 20][rng.below(6)])
    text.add(match rng.below(12) {
      0 => "wave {name} p{one} 8e5\n"
      1 => "motion {name} p{one}\n"
      2..=5 => "damper {name} {ends} 3e5\n"
      else => "spring {name} {ends}\n"
    })
  }

  text
}

// Pontoons that all ride on one moving sea.
pub fn on_one_sea(count: Int) -> Text {
  """
    joint sea
    motion swell sea
    repeat 1 to {count}
    mass p\{i}
    spring float\{i} p\{i} sea
    damper drag\{i} p\{i} sea
    end
    {deck(count)}
    """
}

// Seas that each carry `size` pontoons, and begin `step` pontoons apart.
pub fn on_seas(count: Int, size: Int, step: Int) -> Text {
  var text = "repeat 1 to {(count - 1) * step + size}\nmass p\{i}\nend\n"
  for sea in 0..count {
    text.add("joint sea{sea}\nmotion swell{sea} sea{sea}\n")
    for at in sea * step + 1..=sea * step + size {
      text.add("spring float{at}_{sea} p{at} sea{sea} 1\n")
    }
  }

  text
}

// Up to 24 pontoons on a few sets of seas. A set is one sea along some stretch, or a row of like
// seas, which may overlap. Then a few odd components are added anywhere.
pub fn seaway(seed: Size) -> Text {
  var rng = random.new(u64(seed)), count = rng.between(2, 24)
  var text = "repeat 1 to {count}\nmass p\{i}\nend\n"
  var points: List<Text> = List.filled_by(count, at => "p{at + 1}")
  if rng.chance(0.7) { text.add(deck(count)) }
  for set in 0..rng.between(1, 3) {
    first = if rng.chance(0.6) { 1 } else { rng.between(1, count) }
    last = if rng.chance(0.6) { count } else { rng.between(first, count) }
    size = if rng.chance(0.5) { count } else { rng.between(2, 4) }
    step = size - [0, 0, 0, 1, -1][rng.below(5)]
    stride = [1, 1, 1, 2][rng.below(4)]
    (float, extra) = (rng.below(floats.size), rng.below(2 * sea_extras.size))
    for start in first..=last by step {
      sea = "sea{set}_{start}"
      text.add("joint {sea}\nmotion swell_{sea} {sea}\n")
      text.add(
        (sea_extras.get(extra) else "")
          .replace("SEA", sea)
          .replace("OTHER", points[points.size - 1])
      )
      for at in start..=min(start + size - 1, last) by stride {
        text.add(
          floats[float]
            .replace("ID", "{at}_{sea}")
            .replace("SEA", sea)
            .replace("HULL", "p{at}")
            .replace("NEXT", if at < count { "p{at + 1}" } else { "ground" })
        )
      }

      if start + stride <= last { points.push(sea) }
    }
  }

  for number in 0..[0, 0, 1, 1, 2, 3][rng.below(6)] {
    one = points[rng.below(points.size)]
    other = points[rng.below(points.size)]
    kind = ["spring", "damper", "strut"][rng.below(3)]
    text.add("{kind} odd{number} {one} {if one == other { "ground" } else { other }}\n")
  }

  text
}

const floats: List<Text> = [
  "spring fID HULL SEA\n",
  "spring fID SEA HULL 2\ndamper dID HULL SEA\n",
  "strut fID HULL SEA\n",
  "spring fID HULL SEA\njoint jID\nspring kID HULL jID\ndamper dID jID SEA\n",
  "damper fID HULL SEA\njoint jID\nspring kID HULL jID\ndamper dID jID ground\n",
  "spring fID HULL SEA\njoint hID_\nstrut aID HULL hID_\nspring bID hID_ NEXT\ndamper dID hID_ SEA\n",
]

const sea_extras: List<Text> = [
  "motion tide_SEA SEA\n",
  "wave gust_SEA SEA\nspring bed_SEA SEA ground\n",
  "joint buoy_SEA\nspring a_SEA SEA buoy_SEA\ndamper b_SEA buoy_SEA ground\n",
  "damper tie_SEA SEA OTHER\n",
]

// Eight pontoons, each with this many moorings.
pub fn moored(mooring_count: Int) -> Text {
  var text = "repeat 1 to 8\n{pontoon}"
  for at in 0..mooring_count {
    text.add("joint j{at}_\{i}\nspring line{at}_\{i} p\{i} j{at}_\{i}\n")
    text.add("damper pot{at}_\{i} j{at}_\{i} ground\n")
  }

  "{text}end\n{deck(8)}"
}

// A tower, with a stay to each pontoon.
pub fn stayed(count: Int) -> Text {
  tower = "mass tower\nspring leg tower ground\n"
  "{tower}repeat 1 to {count}\n{pontoon}spring stay\{i} tower p\{i}\nend\n{deck(count)}"
}

const pontoon = """
  mass p\{i}
  spring float\{i} p\{i} ground
  damper drag\{i} p\{i} ground
  wave w\{i} p\{i}

  """

pub fn deck(count: Int) -> Text {
  """
    repeat 2 to {count}
    spring deck\{i} p\{i-1} p\{i}
    end
    spring west ground p1
    spring east p{count} ground

    """
}

// A tangle or a sprawl that has all of its values and no conflict, and a period to try it at. The
// values are within a factor of 100, so that plain F64s can check the answer.
pub fn in_waves(seed: Size) -> (Model, F64) {
  var rng = random.new(u64(seed))
  loop {
    shape = if rng.chance(0.9) { tangle(rng.below(1 << 40)) } else { sprawl(rng.below(1 << 40)) }
    if analysis.graph_of(shape).conflict_count() > 0 { continue }
    if not shape.components.any(component => component.kind.supplies_power) { continue }
    components = shape.components.map(component => {
      sign = if component.kind.supplies_power and rng.chance(0.5) { -1.0 } else { 1.0 }
      value = sign * F64(rng.between(100, 10_000)) / 1000.0
      if component.kind == :strut { component } else { Component { ..component, value } }
    })

    return (Model { ..shape, components }, F64(rng.between(1000, 20_000)) / 1000.0)
  }
}

// The same bridge, with about two thirds of its dampers turned down to 0.
pub fn with_dampers_off(bridge: Model, seed: Size) -> Model {
  var rng = random.new(u64(seed) + 1)
  components = bridge.components.map(component => {
    is_chosen = component.kind == :damper and rng.chance(0.7)
    if is_chosen { Component { ..component, value: 0.0 } } else { component }
  })

  Model { ..bridge, components }
}

// A bridge in waves that has at least one damper of 0, and still has no conflict.
pub fn slack_in_waves(seed: Size) -> (Model, F64) {
  var rng = random.new(u64(seed))
  loop {
    (damped, period) = in_waves(rng.below(1 << 40))
    bridge = with_dampers_off(damped, rng.below(1 << 40))
    if bridge != damped and analysis.graph_of(bridge).conflict_count() == 0 {
      return (bridge, period)
    }
  }
}

// A tangle or a sprawl that has at least one damper of 0.
pub fn slack(seed: Size) -> Model {
  var rng = random.new(u64(seed))
  loop {
    shape = if rng.chance(0.9) { tangle(rng.below(1 << 40)) } else { sprawl(rng.below(1 << 40)) }
    bridge = with_dampers_off(shape, rng.below(1 << 40))
    if without_dampers_of_0(bridge) != bridge { return bridge }
  }
}

pub fn without_dampers_of_0(bridge: Model) -> Model {
  components = bridge.components.filter(each => each.kind != :damper or each.value != 0.0)
  Model { ..bridge, components }
}
