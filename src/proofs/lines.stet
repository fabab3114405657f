// Why text that's joined from plain lines or from words splits back into them.
part of lines

pub proof fn ended_lines_split(all: [[u8]]) {
  require every line in all { is_plain(line) }
  claim ended(all).line_list() == all

  if all.size > 0 {
    ended_lines_split(all[1..])
    prove all == [all[0]] + all[1..]
    prove ended(all) == all[0] + "\n" + ended(all[1..])
    first_line(all[0], ended(all[1..]))
  }
}

proof fn first_line(line: [u8], rest: [u8]) {
  require is_plain(line)
  claim (line + "\n" + rest).line_list() == [line] + rest.line_list()

  prove (line + "\n" + rest).find_or_end('\n') == line.size
}

pub proof fn joined_words_split(words: [[u8]]) {
  require words.size > 0, every word in words { is_word(word) }
  claim words.join(" ").word_list() == words and is_plain(words.join(" "))

  if words.size == 1 {
    only_word(words[0])
  } else {
    joined_words_split(words[1..])
    joined_from_the_front(words)
    first_word(words[0], words[1..].join(" "))
  }
}

proof fn joined_from_the_front(words: [[u8]]) {
  require words.size > 1
  claim words.join(" ") == words[0] + " " + words[1..].join(" ")

  if words.size > 2 { joined_from_the_front(words[..words.size - 1]) }
}

pub proof fn only_word(word: [u8]) {
  require is_word(word)
  claim word.word_list() == [word]

  prove word.word_start(0) == 0 and word.word_end(1) == word.size
}

pub proof fn first_word(word: [u8], rest: [u8]) {
  require is_word(word), is_plain(rest)
  claim (word + " " + rest).word_list() == [word] + rest.word_list()

  text = word + " " + rest
  prove text[word.size] == ' '
  prove text.word_start(0) == 0 and text.word_end(1) == word.size
  prove text[word.size..] == " " + rest
  space_is_skipped(rest)
}

proof fn space_is_skipped(text: [u8]) {
  require is_plain(text)
  claim (" " + text).word_list() == text.word_list()

  spaced = " " + text
  end = text.word_end(1)
  prove spaced.word_start(0) == 1 and text.word_start(0) == 0
  prove every at in 0..text.size { spaced[at + 1] == text[at] }
  prove spaced.word_end(2) == end + 1
  prove spaced[1..end + 1] == text[..end] and spaced[end + 1..] == text[end..]
}

proof fn first_word_ends_at_space(text: [u8]) {
  claim if text.cut(' ') is (first, some(rest)) and is_word(first) and is_plain(rest) {
    text.word_list().size > 0 and text.word_list()[0] == first and text[first.size..].trim() == rest
  }

  if text.cut(' ') is (first, some(rest)) and is_word(first) and is_plain(rest) {
    prove text == first + " " + rest and text[first.size..] == " " + rest
    first_word(first, rest)
    space_is_trimmed(rest)
  }
}

proof fn space_is_trimmed(text: [u8]) {
  require is_plain(text)
  claim (" " + text).trim() == text
}
