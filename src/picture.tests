import ./analysis
import ./legibility
import ./model { Model }
import ./parser
import ./samples

fn expect_legible(bridge: Model, is_folded: Bool = true) {
  svg = draw("Title", analysis.graph_of(bridge), is_folded)
  expect legibility.faults(svg, bridge, is_folded) == []
}

test "any small bridge's picture is its graph" {
  is_folded = each(true, false)
  for seed in 0..500 { expect_legible(samples.tangle(seed), is_folded) }
}

test "that's still so where cables pass over folds" {
  for seed in 0..200 { expect_legible(parser.parse(samples.patchy_chain(seed))) }
}

test "that's still so where junctions are busy" {
  for seed in 0..100 { expect_legible(parser.parse(samples.busy(seed))) }
}

test "a junction has room for any number of links, on the backbone or off it" {
  hub = each("mass m\nmass hub\n", "mass m\njoint hub\ndamper d m hub\n")
  spoke = each(
    "spring k\{i} hub ground",
    "mass p\{i}\nspring k\{i} hub p\{i} \{i}",
    "joint j\{i}\nspring k\{i} hub j\{i}\ndamper d\{i} j\{i} ground",
  )
  for count in [1, 2, 3, 4, 5, 8, 12, 13, 60] {
    expect_legible(parser.parse("{hub}repeat 1 to {count}\n{spoke}\nend"))
  }
}

test "two cables to one pontoon arrive apart" {
  expect_legible(
    parser.parse(samples.chain(4) + "spring a p1 p4\nspring b p2 p4"),
    is_folded: false,
  )
}

test "that's still so for large bridges" {
  for seed in 0..60 { expect_legible(samples.sprawl(seed)) }
}

test "symbols that mean different things have different colors" {
  fills = ["speed circle", "force circle", "conflict circle"].map(selector => fill_of(selector))
  expect Set.of(fills).size == 3
  expect Set.of(["plain", "independent", "dependent"].map(look => fill_of("{look} rect"))).size == 3
}

fn fill_of(selector: Str) -> Text {
  rule = style.text().cut_text(" .{selector} \{ fill: ").1 else panic("{selector} has no color")
  rule.cut(' ').0.trim_suffix(";")
}
