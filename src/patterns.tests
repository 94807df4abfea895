// Bridges that repeat, or very nearly do, for the tests of folding.
import random

// One line of a pattern. Its ends are among the pattern's masses and joints, and `other` is the
// ground if it's none. `ahead` is how many copies further on that end is.
type Part { kind: Text, point: Text, other: Text?, ahead: Int, value: Int }

// A bridge that's made of copies of one pattern, which has up to three masses and two joints.
pub type Pattern { pub readonly masses: List<Text>, joints: List<Text>, parts: List<Part> }

pub fn Pattern.new(seed: Size) -> Pattern {
  var rng = random.new(u64(seed))
  var made = Pattern {
    masses: List.filled_by(rng.between(1, 3), at => "m{at}"),
    joints: List.filled_by(rng.below(3), at => "j{at}"),
    parts: [],
  }

  for joint in copy made.joints {
    mass = made.masses[rng.below(made.masses.size)]
    made.parts.push(Part { kind: "spring", point: mass, other: joint, ahead: 0, value: 1 })
  }

  for _ in 0..rng.between(1, 6) { made.parts.push(made.random_part(edit rng)) }
  made
}

fn Pattern.random_part(self, edit rng: random.Rng) -> Part {
  kinds = ["spring", "spring", "damper", "damper", "strut", "strut", "wave", "motion"]
  points = @masses + @joints
  kind = kinds[rng.below(kinds.size)]
  point = points[rng.below(points.size)]
  ahead = [0, 0, 1, 1, 1, 2][rng.below(6)]
  ends = if ahead == 0 { points } else { @masses }
  end = ends[rng.below(ends.size)]
  is_grounded = kind is "wave" | "motion" or (ahead == 0 and end == point)
  Part { kind, point, other: if is_grounded { none } else { end }, ahead, value: rng.between(1, 2) }
}

pub fn Pattern.repeated(self, count: Int) -> Text { @written(List.filled(count, @parts)) }

// One copy differs from the rest in just one thing: a kind, a value, an end or an added part.
pub fn Pattern.with_flaw(self, count: Int, seed: Size) -> Text {
  var rng = random.new(u64(seed)), copies = List.filled(count, @parts)
  edit parts = copies[rng.below(count)]
  edit part = parts[rng.between(@joints.size, @parts.size - 1)]
  match rng.below(5) {
    0 => part.kind = match part.kind {
      "wave" => "motion"
      "motion" => "wave"
      "spring" => "damper"
      else => "spring"
    }
    1 => part.value += 1
    2 => part.point = (@masses + @joints).first_where(each => each != part.point) else part.point
    3 => part.ahead += 1
    else => parts.push(@random_part(edit rng))
  }

  @written(copies)
}

fn Pattern.written(self, copies: [List<Part>]) -> Text {
  var text = ""
  for at in 0..copies.size {
    for mass in @masses { text.add("mass {mass}_{at}\n") }
    for joint in @joints { text.add("joint {joint}_{at}\n") }
  }

  for at, parts in copies {
    for number, part in parts {
      point = "{part.point}_{at}"
      end: Text = if part.other is some(other) { "{other}_{at + part.ahead}" } else { point }
      other: Text = if part.kind is "wave" | "motion" {
        ""
      } else if end == point or at + part.ahead >= copies.size {
        "ground"
      } else {
        end
      }

      value: Text = if part.kind == "strut" { "" } else { "{part.value}" }
      text.add("{part.kind} c{number}_{at} {point} {other} {value}\n")
    }
  }

  text
}
