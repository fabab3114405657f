// The lines of an input file, and the mistakes that are found in them.

pub data Line { number: Int, is_indented: Bool, text: Str }

// A mistake in some text, from code that doesn't know where that text came from.
pub data Mistake { message: Text }

// Why a file is refused. It has no line if the mistake is that something is missing.
pub data Refusal { line: Int?, message: Text }

// Leaves out blank lines, and comments, which begin with #.
pub fn content_lines(file: Str) -> List<Line> {
  var lines = List<Line>()
  for index, whole in file.lines() {
    text = whole.cut('#').0.trim()
    if not text.is_empty() {
      lines.push(Line { number: index + 1, is_indented: whole[0].is_space(), text })
    }
  }

  lines
}

pub fn Line.refusal(self, message: Str) -> Refusal { Refusal { line: @number, message } }

// Runs `parse`, and puts this line's number on any mistake that it finds.
pub fn Line.blame<T>(self, parse: fn() -> T fails Mistake) -> T {
  parse() catch mistake { fail @refusal(mistake.message) }
}

// Splits trimmed text into its first word and the rest.
pub fn cut_word(text: Str) -> (Str, Str) {
  word = text.words().first() else ""
  (word, text.trim_prefix(word).trim())
}
