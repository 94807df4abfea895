// Checks what each symbol in a picture says against the bridge: its letter, its value and its mark.
// The expected words are written out here, from README.md, and not taken from the program's tables.
import ./causality { CausalGraph }
import ./legibility { Bond }
import ./model { Component, Kind, Model }
import ./reading { Drawing, Symbol }

pub table letter_and_unit(kind: Kind) -> (Str, Str) {
  :mass   => ("I", "kg")
  :spring => ("C", "N/m")
  :damper => ("R", "N·s/m")
  :strut  => ("Sf", "")
  :wave   => ("Se", "N")
  :motion => ("Sf", "m/s")
}

pub fn faults(drawing: Drawing, drawn: [Bond], bridge: Model, graph: CausalGraph) -> List<Text> {
  var found = List<Text>()
  independent = graph.stores(:independent)
  for symbol in drawing.symbols {
    meaning = drawing.legend.get(symbol.look) else "nothing"
    if symbol.is_junction() {
      shared = if symbol.letter == "1" { "speed" } else { "force" }
      if not symbol.is_conflict() and meaning != "shares one {shared}" {
        found.push("{symbol.name} is a {symbol.letter}-junction that {meaning}")
      }

      continue
    }

    component = bridge.components.first_where(each => each.name == symbol.name)
      else panic("{symbol.name} isn't in the bridge")
    (letter, unit) = letter_and_unit(component.kind)
    if symbol.letter != letter { found.push("{symbol.name} has the letter {symbol.letter}") }
    if amount(symbol) != written_amount(component, unit) {
      found.push("{symbol.name} has the wrong value")
    }

    // The end with the stroke sets the speed.
    sets_speed = drawn.any(bond => bond.stroked == symbol.name)
    if meaning != mark(component.kind, sets_speed)
        or (meaning == "independent store") != independent.has(component) {
      found.push("{symbol.name} is marked as {meaning}")
    }
  }

  found
}

pub table mark(kind: Kind, sets_speed: Bool) -> Str {
  :mass            | true  => "independent store"
  :spring          | false => "independent store"
  :mass or :spring | _     => "dependent store"
  _                | _     => "nothing"
}

// A component's value in the form that `amount` gives. The samples' values are whole numbers.
pub fn written_amount(component: Component, unit: Str) -> Text {
  if component.value is some(value) { "{value} {unit}" } else { "" }
}

// The value in a caption, with its prefix multiplied out.
pub fn amount(symbol: Symbol) -> Text {
  line = symbol.caption[1..].first_where(each => not each.starts_with("…")) else return ""
  (digits, some(unit)) = line.cut(' ') else panic("{line} has no unit")
  number = digits.to_float() else panic("{line} has no number")
  (scale, base): (F64, Str) = match unit {
    "t" => (1e3, "kg")
    "kg" => (1.0, "kg")
    _ if unit.starts_with("k") => (1e3, unit[1..])
    _ if unit.starts_with("M") => (1e6, unit[1..])
    else => (1.0, unit)
  }

  "{(number * scale).round()} {base}"
}
