import ./legibility { drawing_of }
import ./patterns { Pattern }
import ./samples { model_of }

test "any small bridge's picture is its graph" {
  is_folded = each(true, false)
  for seed in 0..500 { _ = drawing_of(samples.tangle(seed), is_folded) }
}

test "a large bridge's picture is its graph" {
  for seed in 0..60 { _ = drawing_of(samples.sprawl(seed)) }
}

test "a picture is its graph where cables pass over folds" {
  for seed in 0..200 { _ = drawing_of(model_of(samples.patchy_chain(seed))) }
}

test "a picture is its graph where junctions are busy" {
  for seed in 0..100 { _ = drawing_of(model_of(samples.busy(seed))) }
}

test "a picture is its graph when there are dampers of 0" {
  for seed in 0..200 { _ = drawing_of(samples.slack(seed)) }
}

test "a junction has room for any number of links, on the backbone or off it" {
  hub = each("mass m\nmass hub\n", "mass m\njoint hub\ndamper d m hub\n")
  spoke = each(
    "spring k\{i} hub ground",
    "mass p\{i}\nspring k\{i} hub p\{i} \{i}",
    "joint j\{i}\nspring k\{i} hub j\{i}\ndamper d\{i} j\{i} ground",
  )
  for count in [1, 2, 3, 4, 5, 8, 12, 13, 60] {
    _ = drawing_of(model_of("{hub}repeat 1 to {count}\n{spoke}\nend"))
  }
}

test "two cables to one pontoon arrive apart" {
  _ = drawing_of(model_of(samples.chain(4) + "spring a p1 p4\nspring b p2 p4"), is_folded: false)
}

test "a repeated pattern's picture multiplies out to its graph, even if one copy is a little off" {
  has_flaw = each(false, true)
  var folded_count = 0, with_folded_conflicts = 0
  for seed in 0..400 {
    pattern = Pattern(seed)
    count = 4 + seed % 7
    text = if has_flaw { pattern.with_flaw(count, seed + 1000) } else { pattern.repeated(count) }
    drawing = drawing_of(model_of(text))
    if not drawing.frames.is_empty() { folded_count += 1 }
    if drawing.warnings.any(warning => warning.contains("…")) { with_folded_conflicts += 1 }
  }

  expect folded_count > 250 and with_folded_conflicts > 10
}

test "names in capitals don't run together" {
  bridge = model_of("""
    mass m
    spring k m ground
    spring MOORING_NORTH_MAIN m ground 1
    damper DAMPER_WEST_MAIN m ground 1
    """)
  captions = drawing_of(bridge).captions
  for at, caption in captions { expect captions[..at].all(other => other.gap(caption) > 5.0) }
}

test "a name or a title has room, whichever letter it's made of" {
  letters = "abcdefghijklmnopqrstuvwxyzABCDEFGHIJKLMNOPQRSTUVWXYZ0123456789_æÆ橋".char_list()
  word = "{letters[each(0..letters.size)]}".repeat(each(8, 200))

  // These names are in captions that are side by side, in a fold, and in a conflict's warning.
  bridge = model_of(
    "repeat 1 to 2\nmass {word}\{i}\nmotion {word}u\{i} {word}\{i}\nmotion v\{i} {word}\{i}\nend"
  )
  _ = drawing_of(bridge)
  _ = drawing_of(model_of("mass m"), title: word)
}

test "a fold's count can have several digits" { _ = drawing_of(model_of(samples.chain(1003))) }

test "symbols that mean different things have different colors" {
  fills = ["speed circle", "force circle", "conflict circle"].map(selector => fill_of(selector))
  expect Set.of(fills).size == 3
  expect Set.of(["plain", "independent", "dependent"].map(look => fill_of("{look} rect"))).size == 3
}

fn fill_of(selector: Str) -> Text {
  rule = style.text().cut_text(" .{selector} \{ fill: ").1 else panic("{selector} has no color")
  rule.cut(' ').0.trim_suffix(";")
}
