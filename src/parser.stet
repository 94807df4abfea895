// Reads a model from its text, and refuses one that describes no physical system.
import graph { UnionFind }
import unicode
import ./model { Component, Kind, Model, Point }
import ./statements { Mistake, Statement }

// What a name stands for.
type Named = point(Size) | anchor | component

type Parser {
  title: Text? = none,
  points: List<Point> = [],
  point_line_numbers: List<Int> = [],
  components: List<Component> = [],
  component_line_numbers: List<Int> = [],
  names: Map<Text, Named>,
}

// `next_piece` gives the model's text a piece at a time, and then none.
pub fn parse<E>(next_piece: fn() -> List<u8>? fails E, needs_values: Bool) -> Model {
  claim if succeeds and needs_values { model.has_values(result) }

  var parser = Parser { names: Map.of_pairs([("ground", :anchor)]) }
  for statement in statements.read(next_piece) { parser.read(statement) }
  if parser.components.is_empty() {
    fail Mistake { line_number: none, message: "the model has no components" }
  }

  title = parser.title else "Floating bridge"
  bridge = Model { title, points: parser.points, components: parser.components }
  if first_adrift(bridge) is some(point) {
    fail Mistake {
      line_number: parser.point_line_numbers[point],
      message: "nothing connects {bridge.points[point].name} to a mass or an anchor",
    }
  }

  if needs_values and bridge.components.find_where(each => lacks_value(each)) is some(at) {
    fail Mistake {
      line_number: parser.component_line_numbers[at],
      message: "{bridge.components[at].name} has no value, and --response needs one",
    }
  }

  bridge
}

fn lacks_value(component: Component) -> Bool {
  component.kind != :strut and component.value is none
}

// Finds a joint with no path to the ground, so that there's nothing to measure its speed against.
fn first_adrift(bridge: Model) -> Size? {
  var connected = UnionFind.new()
  for component in bridge.components {
    (one, other) = component.nodes()
    _ = connected.union(one, other)
  }

  grounded = connected.find(0)
  for point in 0..bridge.points.size {
    if connected.find(point + 1) != grounded { return point }
  }

  none
}

fn Parser.read(edit self, statement: Statement) {
  if Kind.from_name(statement.keyword) is some(kind) { return @read_component(statement, kind) }
  match statement.keyword {
    "title" => {
      if statement.arguments.is_empty() { fail statement.mistake("expected: title WORDS") }
      if @title is not none { fail statement.mistake("the model already has a title") }
      @title = statement.arguments.join(" ")
    }
    "anchor" => {
      [name] = statement.arguments else fail statement.mistake("expected: anchor NAME")
      @declare(statement, name, :anchor)
    }
    "joint" => {
      [name] = statement.arguments else fail statement.mistake("expected: joint NAME")
      _ = @add_point(statement, Point { name, has_mass: false })
    }
    else => fail statement.mistake("a line can't begin with {statement.keyword}")
  }
}

// How many points a component's line names, between its own name and its value.
table end_count(kind: Kind) -> Size {
  :mass                        => 0
  :wave or :motion             => 1
  :spring or :damper or :strut => 2
}

fn Parser.read_component(edit self, statement: Statement, kind: Kind) {
  words = statement.arguments
  value_at = 1 + end_count(kind)
  takes_value = kind != :strut
  has_value = takes_value and words.size == value_at + 1
  if words.size != value_at and not has_value {
    ending = if takes_value { " [VALUE]" } else { "" }
    fail statement.mistake("expected: {kind.name} NAME{" POINT".repeat(end_count(kind))}{ending}")
  }

  name = words[0]
  value: F64? = if has_value { read_value(statement, kind, words[value_at]) } else { none }
  @component_line_numbers.push(statement.line_number)
  if kind == :mass {
    point = @add_point(statement, Point { name, has_mass: true })
    @components.push(Component { name, kind, point, value })
    return
  }

  @declare(statement, name, :component)
  moving_ends = words[1..value_at].filter_map(end => @find_point(statement, end))
  point = moving_ends.first() else fail statement.mistake("{name} acts on nothing that can move")
  other: Size? = moving_ends.get(1)
  if other == point { fail statement.mistake("{name} joins {words[1]} to itself") }
  @components.push(Component { name, kind, point, other, value })
}

// A spring of no stiffness would be counted as a store that isn't there, so only a source's value
// or a damper's may be zero.
fn read_value(statement: Statement, kind: Kind, word: Str) -> F64 {
  value = word.to_float() else fail statement.mistake("{word} isn't a number")
  if kind == :damper { return damper_value(statement, word, value) }
  if value <= 0.0 and not kind.supplies_power {
    fail statement.mistake("a {kind.name}'s value has to be above 0")
  }

  value
}

// This goes by what's written, since -0 isn't below 0, and 1e-999 only rounds to it.
fn damper_value(statement: Statement, word: Str, value: F64) -> F64 {
  (digits, _) = word.lower_ascii().cut('e')
  if not digits.chars.any(c => c is '1'..='9') { return 0.0 }
  if word.starts_with("-") { fail statement.mistake("a damper's value can't be below 0") }
  if value == 0.0 { fail statement.mistake("{word} is too small to tell from 0") }
  value
}

// Returns none for an anchor, since every anchor is a part of the ground.
fn Parser.find_point(self, statement: Statement, name: Str) -> Size? {
  named = @names.get(name) else fail statement.mistake("{name} hasn't been declared")
  match named {
    :point(point) => point
    :anchor => none
    :component => fail statement.mistake("{name} isn't a mass, a joint or an anchor")
  }
}

fn Parser.add_point(edit self, statement: Statement, take point: Point) -> Size {
  position = @points.size
  @declare(statement, point.name, :point(position))
  @points.push(point)
  @point_line_numbers.push(statement.line_number)
  position
}

fn Parser.declare(edit self, statement: Statement, name: Str, named: Named) {
  if not name.chars.all(c => unicode.is_letter(c) or c.is_digit() or c == '_') {
    fail statement.mistake("{name} isn't a name: use letters, digits and _")
  }

  if @names.has(name) { fail statement.mistake("the name {name} is taken") }
  @names[name] = named
}
