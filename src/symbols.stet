// The SVG for each symbol of a bond graph. style.html says how their classes look.
import markup
import vectors { Vec2, vec2 }
import ./bond_graph { Quantity }
import ./causality { Storage }
import ./link_labels
import ./model { Element }
import ./placement { Spot }

// One end of a link, and the way that the link leaves it, as a unit vector.
type End { tip: Vec2<F64>, direction: Vec2<F64> }

fn vector(spot: Spot) -> Vec2<F64> { vec2(F64(spot.x), F64(spot.y)) }

fn End.new(tip: Spot, next: Spot) -> End {
  direction = (vector(next) - vector(tip)).normalize() else panic("a link heads away from its end")
  End { tip: vector(tip), direction }
}

// A unit vector across the link, which points up the page, or to the right if it can't.
fn End.across(self) -> Vec2<F64> {
  along = @direction
  if along.x > 0.0 or (along.x == 0.0 and along.y > 0.0) {
    vec2(along.y, -along.x)
  } else {
    vec2(-along.y, along.x)
  }
}

fn xy(point: Vec2<F64>) -> Text {
  "{point.x.to_fixed(1).without_trailing_zeros()},{point.y.to_fixed(1).without_trailing_zeros()}"
}

// Power is counted along `course`, from its tail to its head, which has the half arrow. By
// convention, the causal stroke goes at the end that receives the force, and so sets the speed.
pub fn link(course: [Spot], head_sets: Quantity) -> Html {
  require course.size >= 2

  tail = End(course[0], course[1])
  head = End(course[course.size - 1], course[course.size - 2])
  barb = head.tip + head.direction.scale(12.0) + head.across().scale(7.0)
  corners: List<Text> = course.map(spot => "{spot.x},{spot.y}")
  line = "M{corners.join(" L")} L{xy(barb)}"
  stroked = if head_sets == :speed { head } else { tail }
  reach = stroked.across().scale(7.0)
  stroke = "M{xy(stroked.tip + reach)} L{xy(stroked.tip - reach)}"
  "<path class='link' d='{line}'/><path class='cause' d='{stroke}'/>\n"
}

pub fn junction(at: Spot, radius: Int, shares: Quantity, is_conflict: Bool) -> Html {
  class = if is_conflict { "conflict" } else { shares.name }
  halo: Html = if is_conflict {
    "<circle class='halo' cx='{at.x}' cy='{at.y}' r='{radius + 17}'/>"
  } else {
    ""
  }

  disc: Html = "<circle cx='{at.x}' cy='{at.y}' r='{radius}'/>"
  "<g class='junction {class}'>{halo}{disc}{letter(at, shares.symbol)}</g>\n"
}

pub fn component(at: Spot, element: Element, storage: Storage?) -> Html {
  class = storage?.name else "plain"
  half = placement.tile_half_width
  size = 2 * half
  tile: Html = "<rect x='{at.x - half}' y='{at.y - half}' width='{size}' height='{size}' rx='7'/>"
  "<g class='component {class}'>{tile}{letter(at, element.symbol)}</g>\n"
}

fn letter(at: Spot, symbol: Str) -> Html { "<text x='{at.x}' y='{at.y + 5}'>{symbol}</text>" }

// The hull that's drawn behind a mass's junction.
pub fn pontoon(at: Spot, radius: Int) -> Html {
  half = radius + 29
  keel = "q0,22 -22,22 h{44 - 2 * half} q-22,0 -22,-22"
  outline = "M{at.x - half},{at.y - radius - 6} h{2 * half} v{2 * radius + 8} {keel} z"
  "<path class='pontoon' d='{outline}'/>\n"
}

pub fn text(at: Spot, class: Str, words: Str) -> Html {
  "<text class='{class}' x='{at.x}' y='{at.y}'>{words}</text>\n"
}

// This has its look in its tag, so that pictures with no such label don't carry a style for it.
pub fn link_label(at: Spot, words: Str) -> Html {
  """
    <text class='link-copies' x='{at.x}' y='{at.y}' style='text-anchor: middle; font-size: {link_labels.font_size}px; font-weight: bold; fill: #4b4fa6'>{words}</text>

    """
}
