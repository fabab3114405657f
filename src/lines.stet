// The lines of an input file, and the mistakes that are found in them.
part proofs/lines

pub data Line { number: Int, is_indented: Bool, text: Str }

// A mistake in some text, from code that doesn't know where that text came from.
pub data Mistake { message: Text }

// Why a file is refused. It has no line if the mistake is that something is missing.
pub data Refusal { line: Int?, message: Text }

pub spec fn ended(lines: [[u8]]) -> [u8] { lines.flat_map(line => line + "\n") }

// The text has no comment, no line break and no space at either end.
pub spec fn is_plain(text: [u8]) -> Bool {
  text.size > 0
    and text[0] > ' '
    and text[text.size - 1] > ' '
    and every c in text { c >= ' ' and c != '#' }
}

pub spec fn is_word(text: [u8]) -> Bool {
  text.size > 0 and every c in text { c > ' ' and c != '#' }
}

pub fn decode(file: [u8]) -> Str {
  claim never panics
  claim if file.utf8() is some(text) { succeeds and result == text } else { fails }

  if file.utf8() is some(text) { return text }
  valid_size = file.find_invalid_utf8() else panic("what isn't UTF-8 has an invalid byte")
  fail refusal_after(file[..valid_size], "this line isn't UTF-8 text")
}

// An editor may start a new line at a lone CR, and so show part of a comment as if it counted.
pub fn check_line_ends(file: [u8]) {
  claim succeeds == every at, byte in file { byte != '\r' or file.get(at + 1) == '\n' }

  for at, byte in file {
    if byte == '\r' and file.get(at + 1) != '\n' {
      fail refusal_after(file[..at], "this line has a carriage return with no line feed after it")
    }
  }
}

// Blames the line of the byte that follows these.
fn refusal_after(earlier: [u8], message: Str) -> Refusal {
  Refusal { line: 1 + earlier.count(byte => byte == '\n'), message }
}

// Leaves out blank lines, and comments, which begin with #.
pub fn content_lines(file: Str) -> List<Line> {
  // Plain lines come through unchanged.
  claim if not file.starts_with("\u{feff}") and every line in file.line_list() { is_plain(line) } {
    result.size == file.line_list().size
      and every at, line in result { line.text == file.line_list()[at] }
  }

  var lines = List<Line>()
  for index, whole in file.lines() {
    invariant if not file.starts_with("\u{feff}")
        and every line in file.line_list() { is_plain(line) } {
      lines.size == index and every at, line in lines { line.text == file.line_list()[at] }
    }

    text = whole.cut('#').0.trim()
    if not text.is_empty() {
      lines.push(Line { number: index + 1, is_indented: whole[0].is_space(), text })
    }
  }

  lines
}

pub fn Line.refusal(self, message: Str) -> Refusal { Refusal { line: @number, message } }

// Runs `parse`, and puts this line's number on any mistake that it finds.
pub fn Line.blame<T>(self, parse: fn() -> T fails Mistake) -> T {
  parse() catch mistake { fail @refusal(mistake.message) }
}

// Splits trimmed text into its first word and the rest.
pub fn cut_word(text: Str) -> (Str, Str) {
  claim if is_plain(text) { text.starts_with(result.0) }
  claim if text.cut(' ') is (first, some(rest)) and is_word(first) and is_plain(rest) {
    result.0 == first and result.1 == rest
  }

  word = text.words().first() else ""
  (word, text.trim_prefix(word).trim())
}
