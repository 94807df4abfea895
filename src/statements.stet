// Splits a model's text into statements, each of which is a keyword and the words after it.

pub data Statement { line_number: Int, keyword: Text, arguments: List<Text> }

// Something that's wrong with a model. It has no line number if it's about the whole model.
pub data Mistake { line_number: Int?, message: Text }

pub fn Statement.mistake(self, message: Str) -> Mistake {
  Mistake { line_number: @line_number, message }
}

pub fn split(text: Str) -> List<Statement> {
  var statements = List<Statement>()
  for index, line in text.trim_prefix("\u{feff}").lines() {
    line_number = index + 1
    (before_comment, _) = line.cut('#')
    var words = List<Text>()
    for word in before_comment.words() {
      if word.chars.any(c => c.is_unsafe_to_print()) {
        fail Mistake { line_number, message: "there's a control character in this line" }
      }

      words.push(word)
    }

    if words.is_empty() { continue }
    keyword = words.remove(0)
    statements.push(Statement { line_number, keyword, arguments: words })
  }

  statements
}
