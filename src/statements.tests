type Few = Int where 1 <= it <= 4
type Part = blank | comment | line | repeat(first: u32, copies: Few, lines: Few)

test "a model is refused just if it's over the limit, at the line that takes it over" (
  parts: List<Part>,
) {
  // `blamed` has, for each line that's written out, the line to name if it's one too many.
  var lines = List<Text>(), blamed = List<Int>()
  for part in parts.first_items(12) {
    match part {
      :blank => lines.push(" ")
      :comment => lines.push("# mass p")
      :line => {
        lines.push("title end # repeat")
        blamed.push(lines.size)
      }
      :repeat(first, copies, count) => {
        lines.push("repeat {first} to {Int(first) + copies - 1}")
        blamed.grow_by(copies * count, lines.size)
        for _ in 0..count { lines.extend(["mass p\{i}", "", "# note"]) }
        lines.push("end")
      }
    }
  }

  for limit in 0..=blamed.size + 1 {
    var reader = Reader(limit)
    written = {
      reader.add(lines.join("\n"))
      reader.finish()
    } catch mistake {
      expect limit < blamed.size and mistake.line_number == blamed[limit]
      expect mistake.message.contains("limit of {limit} lines")
      continue
    }

    expect limit >= blamed.size and written.size == blamed.size
  }
}

test "a model reads the same wherever its text is cut into pieces" {
  text = "\u{feff}mass bøye\r\n\r\nrepeat 1 to 2 # æ\rmass p\{i}\n\rend\r\nmass last"
  var reader = Reader(max_lines)
  for piece in text.bytes.chunks(each(1..=text.size)) { reader.add(piece) }
  expect reader.finish().map(statement => (statement.line_number, statement.arguments[0]))
    == [(1, "bøye"), (4, "p1"), (4, "p2"), (7, "last")]
}
