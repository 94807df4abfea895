// A bond graph: junctions, and the links that carry energy among them and the components.
import ./model { Component }

// The two quantities on a link, each with the symbol of a junction that shares it.
pub table Quantity | symbol: Str {
  force            | "0"
  speed            | "1"
}

pub fn Quantity.opposite(self) -> Quantity {
  if self == :force { :speed } else { :force }
}

pub data Junction {
  shares: Quantity,
  name: Text,
  section: Size,  // Its section's position along the backbone.
  holds_mass: Bool = false,
  is_offshore: Bool = false,  // Its section is a shared sea, which a picture draws by itself.
}

pub type Target = junction(Size) | component(Component)

// A link runs from a junction to its target, so a component is always on a junction. Power is
// counted toward the target, unless that's a component that supplies it.
pub data Link { junction: Size, target: Target }

// The junctions are in the backbone's order, and links refer to them by position.
pub data BondGraph { junctions: List<Junction>, links: List<Link> }

// The components that these links lead to.
pub spec fn components(links: [Link]) -> [Component] {
  links.filter_map(link => if link.target is :component(component) {
    some(component)
  } else {
    none
  })
}

pub fn Target.supplies_power(self) -> Bool {
  self is :component(component) and component.kind.supplies_power
}

// The one or two junctions that a link is on.
pub fn Link.junctions(self) -> List<Size> {
  if @target is :junction(target) { [@junction, target] } else { [@junction] }
}

// For each junction, the positions of the links that are on it.
pub fn BondGraph.links_by_junction(self) -> List<List<Size>> {
  var found = List.filled(@junctions.size, List<Size>())
  for at, link in @links {
    for junction in link.junctions() { found[junction].push(at) }
  }

  found
}
