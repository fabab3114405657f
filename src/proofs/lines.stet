// Why text that's joined from plain lines or from words splits back into them.
part of lines

pub proof fn ended_lines_split(all: [[u8]]) {
  require every line in all { is_plain(line) }
  claim ended(all).line_list() == all

  if all.size > 0 {
    ended_lines_split(all[1..])
    prove all == [all[0]] + all[1..]
  }
}

pub proof fn joined_words_split(words: [[u8]]) {
  require words.size > 0, every word in words { is_word(word) }
  claim words.join(" ").word_list() == words and is_plain(words.join(" "))

  if words.size > 1 { joined_words_split(words[1..]) }
}

// In text that's joined from plain lines, whatever follows a line break begins one of those lines.
pub proof fn break_begins_line(all: [[u8]], at: Int) {
  require every line in all { is_plain(line) }
  require 0 < at < ended(all).size, ended(all)[at - 1] == '\n'
  claim any line in all { line[0] == ended(all)[at] }

  prove all == [all[0]] + all[1..]

  if at > all[0].size + 1 { break_begins_line(all[1..], at - all[0].size - 1) }
}
