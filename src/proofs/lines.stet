// Why text that's joined from plain lines or from words splits back into them.
part of lines

pub proof fn ended_lines_split(all: [[u8]]) {
  require every line in all { is_plain(line) }
  claim ended(all).line_list() == all

  if all.size > 0 {
    ended_lines_split(all[1..])
    prove all == [all[0]] + all[1..]
  }
}

pub proof fn joined_words_split(words: [[u8]]) {
  require words.size > 0, every word in words { is_word(word) }
  claim words.join(" ").word_list() == words and is_plain(words.join(" "))

  if words.size > 1 { joined_words_split(words[1..]) }
}
