// Splits a model's text into statements, each of which is a keyword and the words after it,
// and writes out the copies that a `repeat` block asks for.

// The most lines that a model may have, once its repeats are written out.
const max_lines = 1_000_000

pub data Statement { line_number: Int, keyword: Text, arguments: List<Text> }

// Something that's wrong with a model. It has no line number if it's about the whole model.
pub data Mistake { line_number: Int?, message: Text }

pub fn Mistake.description(self) -> Text {
  if @line_number is some(number) { "line {number}: {@message}" } else { @message }
}

pub fn Statement.mistake(self, message: Str) -> Mistake {
  Mistake { line_number: @line_number, message }
}

// An open `repeat` block, with the statements that have been read inside it so far.
type Repeat { opening: Statement, first: Size, last: Size, body: List<Statement> = [] }

pub fn read(text: Str) -> List<Statement> {
  claim if succeeds { result.size <= 1_000_000 }

  var statements = List<Statement>(), open: Repeat? = none
  for statement in split(text) {
    match statement.keyword {
      "repeat" => {
        if open is not none { fail statement.mistake("a repeat can't be inside another") }
        open = read_repeat(statement)
      }
      "end" => {
        if not statement.arguments.is_empty() { fail statement.mistake("expected: end") }
        repeat = open.take() else fail statement.mistake("there's no repeat to end")
        statements.append(repeat.copies())
      }
      else => if edit open is some(repeat) {
        repeat.body.push(statement)
      } else {
        statements.push(statement)
      }
    }
  }

  if open is some(repeat) { fail repeat.opening.mistake("this repeat has no end") }
  statements
}

fn split(text: Str) -> List<Statement> {
  var statements = List<Statement>()
  plain = text.trim_prefix("\u{feff}").replace("\r\n", "\n").replace("\r", "\n")
  for index, line in plain.lines() {
    line_number = index + 1
    (before_comment, _) = line.cut('#')
    var words = List<Text>()
    for word in before_comment.words() {
      if word.chars.any(c => c.is_unsafe_to_print()) {
        fail Mistake { line_number, message: "there's a control character in this line" }
      }

      words.push(word)
    }

    if words.is_empty() { continue }
    keyword = words.remove(0)
    statements.push(Statement { line_number, keyword, arguments: words })
  }

  statements
}

fn read_repeat(opening: Statement) -> Repeat {
  usage = opening.mistake("expected: repeat FIRST to LAST, counting up from 0 or more")
  [first_word, "to", last_word] = opening.arguments else fail usage
  first = read_count(first_word) else fail usage
  last = read_count(last_word) else fail usage
  if first > last { fail usage }
  Repeat { opening, first, last }
}

fn read_count(word: Str) -> Size? { Size.of(try word.parse_digits(10)) }

fn Repeat.copies(self) -> List<Statement> {
  if @body.is_empty() { fail @opening.mistake("this repeat is empty") }
  var copies = List<Statement>()
  for counter in @first..=@last {
    for statement in @body {
      arguments = statement.arguments.map(word => {
        with_counter(word, counter)
          else fail statement.mistake(`braces can hold only {i}, {i+N} or {i-N}`)
      })

      copies.push(Statement { ..statement, arguments })
    }
  }

  copies
}

// Replaces each {i}, {i+N} and {i-N} in a word. Returns none if braces hold anything else.
fn with_counter(word: Str, counter: Size) -> Text? {
  var written = "", rest: Str = word
  loop {
    (before, after_brace) = rest.cut('{')
    written.add(before)
    opened = after_brace else return written
    (expression, after) = opened.cut('}')
    written.add_int(try evaluate(expression, counter))
    rest = try after
  }
}

fn evaluate(expression: Str, counter: Size) -> Int? {
  if expression == "i" { return counter }
  if expression.strip_prefix("i+") is some(digits) { return counter + try read_count(digits) }
  counter - try read_count(try expression.strip_prefix("i-"))
}
