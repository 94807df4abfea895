// The words that go beside a component in the picture, and the room that words need.
import unicode
import ./model { Kind }

const prefixes: List<(F64, Text)> = [(1e12, "T"), (1e9, "G"), (1e6, "M"), (1e3, "k")]
const beyond_prefixes = 1e15

// The lines of a component's label. A range of names takes two, to keep the label narrow.
pub fn caption(name: Str, kind: Kind, value: F64?) -> List<Text> {
  var lines: List<Text> = match name.cut(' ') {
    (first, some(rest)) => [first, rest]
    (_, none) => [name]
  }

  if value is some(number) { lines.push(with_unit(number, kind)) }
  lines
}

// The label of a frame, or of a link that stands for one from each of a frame's copies.
pub fn copies(count: Int) -> Text { "× {count.with_commas()}" }

// The most pixels that these words take in style.html's font, whether or not it's bold.
pub fn width(words: Str, font_size: Int) -> Int {
  narrow = (font_size * 62).ceil_div(100)
  wide = font_size + 1
  words.char_list().sum(character => match character {
    'A'..='Z' | 'm' | 'w' | '@' | '%' | '&' => wide
    ' '..='~' => narrow
    else => max(wide, unicode.char_width(character) * narrow)
  })
}

fn with_unit(value: F64, kind: Kind) -> Text {
  if value.abs() >= beyond_prefixes { return "{value} {kind.unit}" }
  if kind == :mass and value >= 1e3 { return "{rounded(value / 1e3)} t" }
  for (scale, prefix) in prefixes {
    if value.abs() >= scale { return "{rounded(value / scale)} {prefix}{kind.unit}" }
  }

  "{value} {kind.unit}"
}

fn rounded(value: F64) -> Text { value.to_fixed(3).without_trailing_zeros() }

expect caption("p2 … p8", :mass, 1.2e6) == ["p2", "… p8", "1200 t"]
expect caption("s", :strut, none) == ["s"]
expect with_unit(999.0, :mass) == "999 kg"
expect with_unit(2_345_678.0, :spring) == "2.346 MN/m"
expect with_unit(-4e4, :wave) == "-40 kN"
expect with_unit(0.0002, :motion) == "0.0002 m/s"
expect with_unit(1e300, :mass) == "1e+300 kg"
