// Reads a picture back from its SVG, as a person would: a link joins whichever symbols are nearest
// to its ends. Nothing here knows how the picture was laid out.
import vectors { Vec2, vec2 }
import ./typeface

// A junction's disc or a component's tile, as a square with rounded corners. A component is named
// by its caption, and a junction by its position among the junctions, as in "#2".
pub data Symbol {
  name: Text,
  letter: Text,
  center: Vec2<F64>,
  half_width: F64,
  corner_radius: F64,
  look: Text,  // The class that gives it its colors.
  caption: List<Text> = [],
}

pub data Segment { from: Vec2<F64>, to: Vec2<F64> }

// `course` runs from the tail to the head, and leaves out the half arrow. `copies` is the number
// in its label, if it has one.
pub data Line { course: List<Vec2<F64>>, stroke: Segment, copies: Int? = none }

// The frame around a fold, and the number that's written above it.
pub data Frame { left: F64, right: F64, copies: Int }

// `captions` and `labels` have a segment through the middle of each line of text. The corners are
// those of the space between the heading and the legend.
pub data Drawing {
  symbols: List<Symbol>,
  lines: List<Line>,
  captions: List<Segment>,
  labels: List<Segment>,
  explains_labels: Bool,
  top_left: Vec2<F64>,
  bottom_right: Vec2<F64>,
  legend: Map<Text, Text>,  // What each look means.
  frames: List<Frame>,
  summary: Text,
  warnings: List<Text>,
  heading_right: F64,  // The x at which the heading's longest line ends.
}

pub fn read_svg(svg: Str) -> Drawing {
  (body, some(key)) = svg.cut_text("<g class='legend'>") else panic("the picture has no legend")
  origin = point(between(body, "translate(", ")").replace(" ", ","))
  var symbols = List<Symbol>(), lines = List<Line>(), captions = List<Segment>()
  var junction_count = 0
  for row in body.lines() {
    if row.starts_with("<g class='junction") {
      symbols.push(junction(row, junction_count))
      junction_count += 1
    } else if row.starts_with("<g class='component") {
      symbols.push(tile(row))
    } else if row.starts_with("<text class='caption'") {
      words = words_of(row)
      middle = vec2(number(row, "x"), number(row, "y") - 4.0)
      half = vec2(typeface.width(words, 11.0) / 2.0, 0.0)
      captions.push(Segment { from: middle - half, to: middle + half })
      edit named = symbols[symbols.size - 1]
      expect named.center.x == middle.x and (named.center.y - middle.y).abs() < 60.0
      if named.name.is_empty() { named.name = words }
      named.caption.push(words)
    } else if row.starts_with("<path class='link'") {
      course = path_points(between(row, "class='link' d='", "'"))
      [from, to] = path_points(between(row, "class='cause' d='", "'")) else panic("a bent stroke")
      lines.push(Line { course: course[..course.size - 1], stroke: Segment { from, to } })
    }
  }

  var labels = List<Segment>()
  for row in rows_of(body, "<text class='link-copies'") {
    middle = vec2(number(row, "x"), number(row, "y") - 5.0)
    half = vec2(typeface.width(words_of(row), 14.0, is_bold: true) / 2.0, 0.0)
    label = Segment { from: middle - half, to: middle + half }
    nearest = lines.find_min_by(line => line.gap(label)) else panic("the picture has no links")
    expect lines[nearest].copies is none
    lines[nearest].copies = count_in(row)
    labels.push(label)
  }

  heading_y = number(between(body, "class='summary'", ">"), "y")
  seabed_y = float(between(between(body, "class='water'", ">"), " V", " "))
  top_left = vec2(0.0, heading_y) - origin
  bottom_right = vec2(number(body, "width"), seabed_y) - origin
  Drawing {
    symbols,
    lines,
    captions,
    labels,
    explains_labels: key.contains(">× N<") and key.contains("one from each copy"),
    top_left,
    bottom_right,
    legend: read_legend(key),
    frames: read_frames(body),
    summary: words_of(rows_of(body, "<text class='summary'")[0]),
    warnings: rows_of(body, "<text class='warning'").map(row => words_of(row)),
    heading_right: heading_right(body) - origin.x,
  }
}

fn heading_right(svg: Str) -> F64 {
  fonts = [("title", 24.0, true), ("summary", 14.0, false), ("warning", 12.0, true)]
  ends = fonts.flat_map(((class, size, is_bold)) => {
    rows_of(svg, "<text class='{class}'")
      .map(row => number(row, "x") + typeface.width(words_of(row), size, is_bold))
  })

  ends.max() else panic("the picture has no heading")
}

fn rows_of(svg: Str, start: Str) -> List<Text> {
  svg.lines().filter(row => row.starts_with(start)).map(row => "{row}")
}

fn words_of(row: Str) -> Text { between(row, ">", "<") }

fn read_frames(svg: Str) -> List<Frame> {
  counts = rows_of(svg, "<text class='copies'")
  outlines = rows_of(svg, "<rect class='fold'")
  expect counts.size == outlines.size
  outlines.map(row => {
    left = number(row, "x")
    right = left + number(row, "width")
    [count] = counts.filter(each => left < number(each, "x") < right) else panic("no single count")
    Frame { left, right, copies: count_in(count) }
  })
}

fn count_in(row: Str) -> Int {
  between(row, ">× ", "<").replace(",", "").to_int() else panic("a count is no number")
}

// Each symbol means what the nearest words say.
fn read_legend(svg: Str) -> Map<Text, Text> {
  meanings = rows_of(svg, "<text class='meaning'")
  Map.of(rows_of(svg, "<g class="), row => {
    symbol = if row.starts_with("<g class='junction") { junction(row, 0) } else { tile(row) }
    beside = meanings.min_by(words => symbol.distance(vec2(number(words, "x"), number(words, "y"))))
    (symbol.look, words_of(beside else panic("the legend has no words")))
  })
}

fn junction(row: Str, position: Int) -> Symbol {
  disc = between(row, "<circle cx", "/>")
  radius = number(disc, "r")
  Symbol {
    name: "#{position}",
    letter: letter(row),
    center: vec2(number(row, "cx"), number(disc, "cy")),
    half_width: radius,
    corner_radius: radius,
    look: between(row, "class='junction ", "'"),
  }
}

fn tile(row: Str) -> Symbol {
  half_width = number(row, "width") / 2.0
  Symbol {
    name: "",
    letter: letter(row),
    center: vec2(number(row, "x") + half_width, number(row, "y") + half_width),
    half_width,
    corner_radius: number(row, "rx"),
    look: between(row, "class='component ", "'"),
  }
}

fn letter(row: Str) -> Text {
  row.cut_text("</text>").0.cut_last('>').1 else panic("no letter")
}

fn between(text: Str, before: Str, after: Str) -> Text {
  (_, some(rest)) = text.cut_text(before) else panic("the picture has no {before}")
  rest.cut_text(after).0
}

fn float(text: Str) -> F64 { text.to_float() else panic("{text} isn't a number") }
fn number(tag: Str, attribute: Str) -> F64 { float(between(tag, " {attribute}='", "'")) }

fn point(text: Str) -> Vec2<F64> {
  (x, some(y)) = text.cut(',') else panic("{text} isn't a point")
  vec2(float(x), float(y))
}

// The points along a path, which has to be one unbroken run of straight lines.
fn path_points(path: Str) -> List<Vec2<F64>> {
  points = path.strip_prefix("M") else panic("a path has no start")
  points.split_text(" L").map(text => point(text))
}

pub fn Symbol.is_junction(self) -> Bool { @name.starts_with("#") }

pub fn Symbol.is_conflict(self) -> Bool { @look == "conflict" }

// How far a point is outside the symbol's edge.
pub fn Symbol.distance(self, to: Vec2<F64>) -> F64 {
  flat = @half_width - @corner_radius
  offset = to - @center
  vec2(max(offset.x.abs() - flat, 0.0), max(offset.y.abs() - flat, 0.0)).length() - @corner_radius
}

pub fn Drawing.nearest(self, to: Vec2<F64>) -> Symbol {
  @symbols.min_by(symbol => symbol.distance(to)) else panic("the picture is empty")
}

pub fn Drawing.frame_around(self, symbol: Symbol) -> Size? {
  @frames.find_where(frame => frame.left < symbol.center.x < frame.right)
}

pub fn Drawing.shows(self, center: Vec2<F64>, radius: F64) -> Bool {
  @top_left.x + radius <= center.x <= @bottom_right.x - radius
    and @top_left.y + radius <= center.y <= @bottom_right.y - radius
}

pub fn Line.tail(self) -> Vec2<F64> { @course[0] }
pub fn Line.head(self) -> Vec2<F64> { @course[@course.size - 1] }

pub fn Line.segments(self) -> List<Segment> {
  List.filled_by(@course.size - 1, at => Segment { from: @course[at], to: @course[at + 1] })
}

pub fn Line.gap(self, other: Segment) -> F64 {
  @segments().map(segment => segment.gap(other)).min_by(gap => gap) else panic("a link is a point")
}

pub fn Segment.nearest(self, to: Vec2<F64>) -> Vec2<F64> {
  along = @to - @from
  @from + along.scale(((to - @from).dot(along) / along.length_squared()).clamp(0.0, 1.0))
}

pub fn Segment.distance(self, to: Vec2<F64>) -> F64 { (@nearest(to) - to).length() }

// The least distance between two segments, which is 0 if they cross.
pub fn Segment.gap(self, other: Segment) -> F64 {
  if @separates(other) and other.separates(self) { return 0.0 }
  min(
    min(@distance(other.from), @distance(other.to)),
    min(other.distance(@from), other.distance(@to)),
  )
}

fn Segment.separates(self, other: Segment) -> Bool {
  along = @to - @from
  along.cross(other.from - @from) * along.cross(other.to - @from) < 0.0
}
