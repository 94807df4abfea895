// A bridge as its author describes it: points that move, and the components that act on them.

// The bond graph elements, with their usual symbols.
pub table Element | symbol: Str {
  inertia         | "I"
  compliance      | "C"
  resistance      | "R"
  force_source    | "Se"
  speed_source    | "Sf"
}

// The kinds of physical component. A strut holds its two ends at a relative speed of zero, so it's
// a speed source that supplies no power, and has no value.
pub table Kind | element: Element | supplies_power: Bool | unit: Str {
  mass         | :inertia         | false                | "kg"
  spring       | :compliance      | false                | "N/m"
  damper       | :resistance      | false                | "N·s/m"
  strut        | :speed_source    | false                | ""
  wave         | :force_source    | true                 | "N"
  motion       | :speed_source    | true                 | "m/s"
}

// A place with a speed of its own. One that has no mass is called a joint.
pub data Point { name: Text, has_mass: Bool }

// A component acts between `point` and `other`, which are positions in `Model.points`. If `other`
// is none, it acts against the ground, as a mass, a wave and a motion always do.
pub data Component { name: Text, kind: Kind, point: Size, other: Size? = none, value: F64? = none }

// All that a fold keeps of a component, since the copies in a fold have different names.
pub data Variety { kind: Kind, value: F64? }

pub spec fn is_of(component: Component, variety: Variety) -> Bool {
  component.kind == variety.kind and component.value == variety.value
}

pub data Model { title: Text, points: List<Point>, components: List<Component> }

pub spec fn has_values(bridge: Model) -> Bool {
  every component in bridge.components { component.kind == :strut or component.value is not none }
}

// A damper of 0 has no force in it, however its ends move. One with no value isn't turned off.
pub fn Component.is_turned_off(self) -> Bool { @kind == :damper and @value == 0.0 }

// A component's ends as the nodes of a network, in which the ground is 0 and the points follow it.
pub fn Component.nodes(self) -> (Size, Size) {
  (@point + 1, if @other is some(other) { other + 1 } else { 0 })
}
