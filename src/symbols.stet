// The SVG for each symbol of a bond graph. style.html says how their classes look.
import markup
import vectors { Vec2, vec2 }
import ./bond_graph { Quantity }
import ./causality { Storage }
import ./layout { Spot }
import ./model { Element }

// How far from a symbol's center its links stop, unless they need more room.
const clearance = 22.0

// One end of a link. The link leaves `spot` in the direction of `heading`, `gap` away from it.
pub data End { spot: Spot, heading: Spot, gap: F64 = clearance }

fn vector(spot: Spot) -> Vec2<F64> { vec2(F64(spot.x), F64(spot.y)) }

fn End.offset(self) -> Vec2<F64> { vector(@heading) - vector(@spot) }
pub fn End.angle(self) -> F64 { @offset().y.atan2(@offset().x) }
pub fn End.length(self) -> F64 { @offset().length() }

fn End.direction(self) -> Vec2<F64> {
  @offset().normalize() else panic("a link heads away from its end")
}

fn End.tip(self) -> Vec2<F64> { vector(@spot) + @direction().scale(@gap) }

// A unit vector across the link, which points up the page, or to the right if it can't.
fn End.across(self) -> Vec2<F64> {
  along = @direction()
  if along.x > 0.0 or (along.x == 0.0 and along.y > 0.0) {
    vec2(along.y, -along.x)
  } else {
    vec2(-along.y, along.x)
  }
}

fn xy(point: Vec2<F64>) -> Text {
  "{point.x.to_fixed(1).without_trailing_zeros()},{point.y.to_fixed(1).without_trailing_zeros()}"
}

// Power is counted from `tail` to `head`, which has the half arrow. By convention, the causal
// stroke goes at the end that receives the force, and so sets the speed.
pub fn link(tail: End, head: End, head_sets: Quantity) -> Html {
  course: Text = if tail.heading == head.spot {
    "L"
  } else {
    "C{xy(vector(tail.heading))} {xy(vector(head.heading))} "
  }

  barb = head.tip() + head.direction().scale(12.0) + head.across().scale(7.0)
  line = "M{xy(tail.tip())} {course}{xy(head.tip())} L{xy(barb)}"
  stroked = if head_sets == :speed { head } else { tail }
  reach = stroked.across().scale(7.0)
  stroke = "M{xy(stroked.tip() + reach)} L{xy(stroked.tip() - reach)}"
  "<path class='link' d='{line}'/><path class='cause' d='{stroke}'/>\n"
}

pub fn junction(at: Spot, shares: Quantity, is_conflict: Bool) -> Html {
  class = if is_conflict { "conflict" } else { shares.name }
  halo: Html = if is_conflict {
    "<circle class='halo' cx='{at.x}' cy='{at.y}' r='32'/>"
  } else {
    ""
  }

  disc: Html = "<circle cx='{at.x}' cy='{at.y}' r='15'/>"
  "<g class='junction {class}'>{halo}{disc}{letter(at, shares.symbol)}</g>\n"
}

pub fn component(at: Spot, element: Element, storage: Storage?) -> Html {
  class = storage?.name else "plain"
  tile: Html = "<rect x='{at.x - 15}' y='{at.y - 15}' width='30' height='30' rx='7'/>"
  "<g class='component {class}'>{tile}{letter(at, element.symbol)}</g>\n"
}

fn letter(at: Spot, symbol: Str) -> Html { "<text x='{at.x}' y='{at.y + 5}'>{symbol}</text>" }

// The hull that's drawn behind a mass's junction.
pub fn pontoon(at: Spot) -> Html {
  outline = "M{at.x - 44},{at.y - 21} h88 v38 q0,22 -22,22 h-44 q-22,0 -22,-22 z"
  "<path class='pontoon' d='{outline}'/>\n"
}

pub fn text(at: Spot, class: Str, words: Str) -> Html {
  "<text class='{class}' x='{at.x}' y='{at.y}'>{words}</text>\n"
}
