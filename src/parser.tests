import ./samples { model_of }

// Returns the line number and the message that a model is refused with.
fn refusal(text: Str) -> (Int?, Text) {
  _ = model_of(text) catch mistake { return (mistake.line_number, mistake.message) }
  panic("the model was accepted")
}

test "reads each kind of line" {
  bridge = model_of("""
    title  Over the fjord  # a comment
    anchor shore

    mass bøye 1.5e3
    joint sea
    spring k sea bøye 20
    damper d shore bøye
    strut s bøye ground
    wave w bøye -4
    motion tide sea 0
    """)
  expect bridge.title == "Over the fjord"
  expect bridge.points
    == [Point { name: "bøye", has_mass: true }, Point { name: "sea", has_mass: false }]
  expect bridge.components == [
    Component { name: "bøye", kind: :mass, point: 0, value: 1500.0 },
    Component { name: "k", kind: :spring, point: 1, other: 0, value: 20.0 },
    Component { name: "d", kind: :damper, point: 0 },
    Component { name: "s", kind: :strut, point: 0 },
    Component { name: "w", kind: :wave, point: 0, value: -4.0 },
    Component { name: "tide", kind: :motion, point: 1, value: 0.0 },
  ]
}

test "reads a file from a Windows editor" {
  expect model_of("\u{feff}mass a\r\nmass\tb\r\n") == model_of("mass a\nmass b")
}

test "a comment ends at a carriage return" {
  expect model_of("mass a # west\rmass b\r") == model_of("mass a\nmass b")
}

test "line endings and comments, in any mix, change neither a model nor its line numbers" {
  lines = ["title Pair", "mass a 2", "mass b", "spring k a b"]
  var text = ""
  for line in lines {
    text.add(line + each("", " # note") + each("\n", "\r\n", "\r"))
  }

  expect model_of(text) == model_of(lines.join("\n"))
  expect refusal(text + "boat") == (5, "a line can't begin with boat")
}

test "refuses a line of the wrong form" {
  expect refusal("\nboat a") == (2, "a line can't begin with boat")
  expect refusal("mass") == (1, "expected: mass NAME [VALUE]")
  expect refusal("mass a\nspring k a") == (2, "expected: spring NAME POINT POINT [VALUE]")
  expect refusal("mass a\nstrut s a ground 5") == (2, "expected: strut NAME POINT POINT")
  expect refusal("joint a b") == (1, "expected: joint NAME")
  expect refusal("anchor") == (1, "expected: anchor NAME")
  expect refusal("title") == (1, "expected: title WORDS")
  expect refusal("title a\ntitle b") == (2, "the model already has a title")
  expect refusal("title \u{1b}[2J") == (1, "there's a control character in this line")
}

test "refuses a bad name" {
  expect refusal("mass <a>") == (1, "<a> isn't a name: use letters, digits and _")
  expect refusal("mass ground") == (1, "the name ground is taken")
  expect refusal("mass a\nwave a a") == (2, "the name a is taken")
  expect refusal("wave w a\nmass a") == (1, "a hasn't been declared")
  expect refusal("mass a\nwave w a\nwave v w") == (3, "w isn't a mass, a joint or an anchor")
}

test "refuses a bad value" {
  word = each("heavy", "nan", "inf", "1e999")
  expect refusal("mass a {word}") == (1, "{word} isn't a number")
  expect refusal("mass a {each("0", "-1", "1e-999")}") == (1, "a mass's value has to be above 0")
}

test "a damper's value may be 0, however that's written" {
  word = each("0", "0.0", "0e5", "-0", "+0", "-0.00E-12", ".0", "00", "0e999")
  value = model_of("mass a\ndamper d a ground {word}").components[1].value else panic("it has one")
  expect value.bits() == 0
}

test "a damper's value can't be below 0, and isn't rounded to it" {
  damper = "mass a\ndamper d a ground"
  expect refusal("{damper} {each("-3e5", "-0.01", "-1e-999")}")
    == (2, "a damper's value can't be below 0")
  expect refusal("{damper} 1e-999") == (2, "1e-999 is too small to tell from 0")
  expect model_of("{damper} 0.5e-300").components[1].value == 5e-301
}

test "a spring's value has to be above 0" {
  expect refusal("mass a\nspring k a ground {each("0", "-0", "-1")}")
    == (2, "a spring's value has to be above 0")
}

test "refuses a model that isn't physical" {
  expect refusal("# nothing") == (none, "the model has no components")
  expect refusal("mass a\nspring k a a") == (2, "k joins a to itself")
  expect refusal("anchor a\nspring k a ground") == (2, "k acts on nothing that can move")
  expect refusal("wave w ground") == (1, "w acts on nothing that can move")
  expect refusal("mass m\njoint a\njoint b\nspring k a b")
    == (2, "nothing connects a to a mass or an anchor")
}

test "a repeat is the same as writing out each copy" {
  expect model_of("mass p0\nrepeat 1 to 2\nmass p\{i} 5\nspring k\{i}_\{i+10} p\{i-1} p\{i}\nend")
    == model_of("mass p0\nmass p1 5\nspring k1_11 p0 p1\nmass p2 5\nspring k2_12 p1 p2")
  expect model_of("repeat 7 to 7\nmass p\{i}\nend") == model_of("mass p7")
}

test "refuses a bad repeat" {
  expect refusal("repeat 1 to 2\nmass a") == (1, "this repeat has no end")
  expect refusal("repeat 1 to 2\nend") == (1, "this repeat is empty")
  expect refusal("mass a\nend") == (2, "there's no repeat to end")
  expect refusal("repeat 1 to 2\nend it") == (2, "expected: end")
  expect refusal("repeat 1 to 2\nrepeat 1 to 2") == (2, "a repeat can't be inside another")
  expect refusal("repeat 1 to 2\nmass a\nend") == (2, "the name a is taken")
}

test "refuses a bad range" {
  range = each("2 to 1", "-1 to 1", "+1 to 2", "1 2")
  expect refusal("repeat {range}")
    == (1, "expected: repeat FIRST to LAST, counting up from 0 or more")
}

test "a range that's too long is told the limit, but a short or an empty one isn't" {
  huge = "9223372036854775807"
  expect refusal("repeat 1 to {huge}\nmass p\{i}\nend")
    == (1, "this takes the model over its limit of 1,000,000 lines, with repeats written out")
  expect refusal("repeat 1 to {huge}\nend") == (1, "this repeat is empty")
  expect refusal("repeat {huge} to {huge}\nmass p\{i}\nend")
    == (1, "expected: repeat FIRST to LAST, counting up from 0 or more")
  expect model_of("repeat 10000000000 to 10000000000\nmass p\{i}\nend")
    == model_of("mass p10000000000")
}

test "refuses a bad counter" {
  name = each(`p{j}`, `p{i`, `p{i*2}`, `p{}`, `p{i+9223372036854775807}`)
  expect refusal("repeat 1 to 2\nmass {name}\nend")
    == (2, `braces can hold only {i}, {i+N} or {i-N}`)
}

test "a damaged model is read or refused, without a panic" (position: u16, new_byte: u8?) {
  var input =
    copy "anchor a\nmass p0 2\nrepeat 1 to 3\njoint p\{i}\nspring k\{i} p\{i-1} p\{i}\nend".bytes
  index = Int(position) % input.size
  if new_byte is some(byte) { input[index] = byte } else { input.truncate(index) }
  _ = model_of(input.utf8_lossy()) catch mistake { expect not mistake.message.is_empty() }
}
