// Splits a model's text into statements, each of which is a keyword and the words after it,
// and writes out the copies that a `repeat` block asks for.
import big { Integer }

// The most lines that a model may have, once its repeats are written out.
const max_lines = 1_000_000

pub data Statement { line_number: Int, keyword: Text, arguments: List<Text> }

// Something that's wrong with a model. It has no line number if it's about the whole model.
pub data Mistake { line_number: Int?, message: Text }

pub fn Mistake.description(self) -> Text {
  if @line_number is some(number) { "line {number}: {@message}" } else { @message }
}

pub fn Statement.mistake(self, message: Str) -> Mistake {
  Mistake { line_number: @line_number, message }
}

// `next_piece` gives the model's text a piece at a time, and then none.
pub fn read<E>(next_piece: fn() -> List<u8>? fails E) -> List<Statement> {
  claim if succeeds { result.size <= 1_000_000 }

  var reader = Reader(max_lines)
  while next_piece() is some(piece) { reader.add(piece) }
  reader.finish()
}

// An open `repeat` block, with the statements that have been read inside it so far.
type Repeat { opening: Statement, first: Integer, last: Integer, body: List<Statement> = [] }

// A part of a model, before it's written out.
type Block = line(Statement) | repeat(first: Size, copies: Size, body: List<Statement>)

spec fn written_size(block: Block) -> Int {
  match block {
    :line(_) => 1
    :repeat(_, copies, body) => copies * body.size
  }
}

// Takes a model's text a piece at a time, so that it can refuse one that never ends. It writes out
// no repeat until it has seen the whole model, since even one within the limit can be huge.
type Reader {
  limit: Size,
  line_number: Int = 0,
  partial_line: List<u8> = [],
  is_after_return: Bool = false,
  open: Repeat? = none,
  blocks: List<Block> = [],
  written_count: Size = 0,
}
  claim @written_count == @blocks.sum(block => written_size(block)) and @written_count <= @limit

fn Reader.new(limit: Size) -> Reader { Reader { limit } }

fn Reader.add(edit self, piece: [u8]) {
  claim @limit == old @limit

  for byte in piece {
    if byte == '\r' or (byte == '\n' and not @is_after_return) {
      @end_line()
    } else if byte != '\n' {
      @partial_line.push(byte)
    }

    @is_after_return = byte == '\r'
  }
}

fn Reader.finish(edit self) -> List<Statement> {
  claim if succeeds { result.size <= old @limit }

  @end_line()
  if @open is some(repeat) { fail repeat.opening.mistake("this repeat has no end") }
  written_out(@blocks)
}

fn Reader.end_line(edit self) {
  @line_number += 1
  line = @partial_line.utf8()
    else fail Mistake { line_number: none, message: "the model isn't UTF-8" }
  statement =
    split(if @line_number == 1 { line.trim_prefix("\u{feff}") } else { line }, @line_number)
  @partial_line.clear()
  if statement is some(found) { @read(found) }
}

fn split(line: Str, line_number: Int) -> Statement? {
  (before_comment, _) = line.cut('#')
  var words = List<Text>()
  for word in before_comment.words() {
    if word.chars.any(c => c.is_unsafe_to_print()) {
      fail Mistake { line_number, message: "there's a control character in this line" }
    }

    words.push(word)
  }

  if words.is_empty() { return none }
  keyword = words.remove(0)
  Statement { line_number, keyword, arguments: words }
}

fn Reader.read(edit self, take statement: Statement) {
  room = @limit - @written_count
  match statement.keyword {
    "repeat" => {
      if @open is not none { fail statement.mistake("a repeat can't be inside another") }
      @open = read_repeat(statement)
    }
    "end" => {
      if not statement.arguments.is_empty() { fail statement.mistake("expected: end") }
      repeat = @open.take() else fail statement.mistake("there's no repeat to end")
      @end_repeat(repeat)
    }
    else => if edit @open is some(repeat) {
      if repeat.body.size >= room { fail too_large(repeat.opening, @limit) }
      repeat.body.push(statement)
    } else {
      if room == 0 { fail too_large(statement, @limit) }
      @blocks.push(:line(statement))
      @written_count += 1
    }
  }
}

fn Reader.end_repeat(edit self, take repeat: Repeat) {
  Repeat { opening, first, last, body } = take repeat
  if body.is_empty() { fail opening.mistake("this repeat is empty") }
  copies = size_of(last.sub(first).add_int(1)) else fail too_large(opening, @limit)
  if copies > (@limit - @written_count) / body.size { fail too_large(opening, @limit) }
  (some(counter), some(_)) = (size_of(first), size_of(last)) else fail opening.mistake(repeat_usage)

  // A mistake in braces is reported now, ahead of any in later lines.
  for statement in body { _ = statement.copy_for(counter) }

  @written_count += copies * body.size
  @blocks.push(:repeat(counter, copies, body))
}

fn too_large(statement: Statement, limit: Size) -> Mistake {
  statement.mistake(
    "this takes the model over its limit of {limit.with_commas()} lines, with repeats written out"
  )
}

const repeat_usage = "expected: repeat FIRST to LAST, counting up from 0 or more"

fn read_repeat(opening: Statement) -> Repeat {
  usage = opening.mistake(repeat_usage)
  [first_word, "to", last_word] = opening.arguments else fail usage
  first = read_bound(first_word) else fail usage
  last = read_bound(last_word) else fail usage
  if first.compare(last) > 0 { fail usage }
  Repeat { opening, first, last }
}

// A bound may have any number of digits, so that a slip of any size is told about the limit.
fn read_bound(word: Str) -> Integer? {
  if not word.chars.all(c => c.is_digit()) { return none }
  Integer.parse_decimal(word, max_digits: word.size)
}

fn size_of(number: Integer) -> Size? { Size.of(try number.to_int()) }

fn read_count(word: Str) -> Size? { Size.of(try word.parse_digits(10)) }

fn written_out(blocks: [Block]) -> List<Statement> {
  claim if succeeds { result.size == blocks.sum(block => written_size(block)) }

  var statements = List<Statement>()
  for block in blocks {
    match block {
      :line(statement) => statements.push(statement)
      :repeat(first, copies, body) => {
        spec earlier = statements.size
        for number in 0..copies {
          invariant statements.size == earlier + number * body.size

          statements.append(body.map(statement => statement.copy_for(first + number)))
        }
      }
    }
  }

  statements
}

fn Statement.copy_for(self, counter: Size) -> Statement {
  arguments = @arguments.map(word => {
    with_counter(word, counter) else fail @mistake(`braces can hold only {i}, {i+N} or {i-N}`)
  })

  Statement { ..self, arguments }
}

// Replaces each {i}, {i+N} and {i-N} in a word. Returns none if braces hold anything else.
fn with_counter(word: Str, counter: Size) -> Text? {
  var written = "", rest: Str = word
  loop {
    (before, after_brace) = rest.cut('{')
    written.add(before)
    opened = after_brace else return written
    (expression, after) = opened.cut('}')
    written.add_int(try evaluate(expression, counter))
    rest = try after
  }
}

fn evaluate(expression: Str, counter: Size) -> Int? {
  if expression == "i" { return counter }
  if expression.strip_prefix("i+") is some(digits) { return counter + try read_count(digits) }
  counter - try read_count(try expression.strip_prefix("i-"))
}
