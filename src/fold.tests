import random
import ./patterns { Pattern }
import ./samples { chain, sections_of }

// Writes each run as the names of its first copy, and the number of copies if there are several.
fn folds(text: Str) -> Text {
  found = sections_of(text)
  parts: List<Text> = folded(found).map(run => {
    names =
      found[run.start..run.start + run.period].map(section => section.names[0].junction).join("+")
    if run.copies() > 1 { "{names}×{run.copies()}" } else { names }
  })

  parts.join(" ")
}

test "the middle of a chain folds, and its ends don't" {
  expect folds("mass p1") == "p1"
  expect folds(chain(3)) == "p1 p2 p3"
  expect folds(chain(9)) == "p1 p2×7 p9"
}

test "a section with another component stays out of a fold" {
  expect folds(chain(9) + "damper d p5 ground") == "p1 p2×3 p5 p6×3 p9"
}

test "sections with the same connections don't fold if their directions differ" {
  rigid = chain(9).replace("spring", "strut")
  expect folds(rigid) == "p1 p2×7 p9"

  // Speed now spreads from both ends, and p8 is where they clash.
  expect folds(rigid + "motion u p1\nmotion v p9") == "p1 p2×6 p8 p9"

  // b and c are built alike, but b is driven through a strut, and c sets its own speed.
  rest = "mass a\nmass b\nmass c\nmass d\nspring k b c\nspring q c d\n"
  expect folds(rest + "damper s a b") == "a b×2 d"
  expect folds(rest + "strut s a b") == "a b c d"
}

test "sections fold only if their values match, however those are written" {
  expect folds("mass a 1000\nmass b 1e3\nmass c 1001\nmass d") == "a×2 c d"
  expect folds("mass a\nwave v a 0\nmass b\nwave w b -0") == "a×2"
}

test "sections fold whatever the order of their lines, or of a spring's ends" {
  extras = "damper d2 p2 p3\nwave w2 p2\nwave w3 p3\ndamper d3 p4 p3"
  expect folds(chain(4) + extras) == "p1 p2×2 p4"
}

test "dampers of 0 fold however they're written, but not with those that have no value" {
  masses = "repeat 1 to 4\nmass p\{i}\nend\n"
  dampers = "damper a p1 ground 0\ndamper b p2 ground -0\ndamper c p3 ground 0e5\n"
  expect folds(masses + dampers + "damper d p4 ground 0.0") == "p1×4"
  expect folds(masses + dampers + "damper d p4 ground") == "p1×3 p4"
}

test "sections fold with a damper of 0 and one with no value in either order" {
  first = "mass p1\ndamper a p1 ground 0\ndamper b p1 ground\n"
  expect folds(first + "mass p2\ndamper c p2 ground\ndamper d p2 ground 0") == "p1×2"
}

test "a pattern of several pontoons folds as one" {
  expect folds("repeat 1 to 3\nmass a\{i} 1\nmass b\{i} 1\nmass c\{i} 2\nend") == "a1+b1+c1×3"
}

test "a spare section comes after the fold" {
  expect folds("mass a 1\nmass b 2\nmass c 1\nmass d 2\nmass e 1") == "a+b×2 e"
}

test "like pontoons fold between moorings that are evenly spaced" {
  moorings = "spring west p34 ground\nspring east p67 ground"
  expect folds(chain(100) + moorings) == "p1 p2×32 p34 p35×32 p67 p68×32 p100"
}

test "a copy is as long as its longest link" {
  expect folds(chain(10) + "repeat 3 to 10\nspring brace\{i} p\{i-2} p\{i}\nend")
    == "p1 p2 p3+p4×3 p9 p10"
}

test "a copy is longer than its longest link only if that draws fewer pontoons" {
  // Three copies of three would draw as many.
  expect folds(chain(13) + "repeat 3 to 13\nspring brace\{i} p\{i-2} p\{i}\nend")
    == "p1 p2 p3+p4×4 p11 p12 p13"
}

test "any pattern that's repeated many times folds" {
  for seed in 0..500 {
    pattern = Pattern(seed)
    shown = folded(sections_of(pattern.repeated(40))).sum(run => run.period)

    // A link spans up to three patterns, so a copy may need three. Two at each end of the bridge
    // lack some links, and two may be left over.
    expect shown <= 9 * pattern.masses.size
  }
}

// A pontoon's weight, and how far ahead each of its springs leads. One that leads back is negative.
data Pontoon { weight: Int, springs: List<Int> = [] }

// The fewest pontoons that a row can be drawn with, from a trial of every fold. A fold takes all of
// the copies that follow it, and no spring may be longer than its copy.
fn fewest_drawn(row: [Pontoon]) -> Int {
  var fewest = List.filled(row.size + 1, 0)  // For the row from each position on.
  for start in reverse 0..row.size {
    fewest[start] = 1 + fewest[start + 1]
    for period in 1..=(row.size - start) / 2 {
      pattern = row[start..start + period]
      var end = start + period
      while row[end..].first_items(period) == pattern { end += period }
      if end == start + period { continue }
      if pattern.any(pontoon => pontoon.springs.any(ahead => ahead.abs() > period)) { continue }
      fewest[start] = min(fewest[start], period + fewest[end])
    }
  }

  fewest[0]
}

// Each brace is a pontoon's position, and how far ahead the one that it's joined to is.
fn expect_fewest(weights: [Int], braces: [(Int, Int)] = []) {
  var text = "", row = weights.map(weight => Pontoon { weight })
  for at, weight in weights { text.add("mass p{at} {weight}\n") }
  for (at, span) in braces {
    text.add("spring k{at}_{span} p{at} p{at + span}\n")
    row[at].springs.push(span)
    row[at + span].springs.push(-span)
  }

  for edit pontoon in row { pontoon.springs.sort() }
  expect folded(sections_of(text)).sum(run => run.period) == fewest_drawn(row)
}

test "the folds draw the fewest pontoons in any short row" {
  for count in 1..=11 {
    for bits in 0..1 << count {
      expect_fewest(List.filled_by(count, at => 1 + ((bits >> at) & 1)))
    }
  }
}

fn nested_repeats(edit rng: random.Rng) -> List<Int> {
  var weights = List<Int>()
  for _ in 0..rng.between(1, 3) {
    var pattern = List<Int>()
    for _ in 0..rng.between(1, 3) { pattern.grow_by(rng.between(1, 12), rng.between(1, 3)) }
    for _ in 0..rng.between(1, 4) { weights.extend(pattern) }
  }

  weights
}

test "the folds draw the fewest pontoons in a long row that has repeats within repeats" {
  for seed in 0..300 {
    var rng = random.new(u64(seed))
    expect_fewest(nested_repeats(edit rng))
  }
}

test "the folds draw the fewest pontoons where a like stretch has to stop short for a pattern" {
  (like_count, shared_count) = (each(0..16), each(1..6))
  pattern = List.filled(shared_count, 1) + [2, 3, 4, 5, 6, 7, 8]
  expect_fewest(List.filled(like_count, 1) + pattern + pattern + pattern)
}

test "the folds draw the fewest pontoons on a deck of any length, with braces of any span" {
  span = each(2..=11)
  for count in span..=7 * span {
    deck = List.filled_by(count - 1, at => (Int(at), 1))
    expect_fewest(List.filled(count, 1), deck + List.filled_by(count - span, at => (Int(at), span)))
  }
}

test "the folds draw the fewest pontoons in a row that's braced along some stretches" {
  set_time_limit(120s)
  for seed in 0..300 {
    var rng = random.new(u64(seed)), braces = List<(Int, Int)>()
    weights = if rng.chance(0.5) { nested_repeats(edit rng) } else { List.filled(seed % 80 + 1, 1) }
    for span in 1..=8 {
      if rng.chance(0.75) { continue }
      first = if rng.chance(0.6) { 0 } else { rng.below(weights.size) }
      for at in first..weights.size - span by [1, 1, 2, 3][rng.below(4)] { braces.push((at, span)) }
    }

    expect_fewest(weights, braces)
  }
}
