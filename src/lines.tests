test "comments and blank lines are left out, and the other lines keep their numbers" {
  expect content_lines("\u{feff}# maize\r\nask  yield # why\r\n\r\n\t1 0\n  # none") == [
    Line { number: 2, is_indented: false, text: "ask  yield" },
    Line { number: 4, is_indented: true, text: "1 0" },
  ]
}

expect cut_word("case \tdry year") == ("case", "dry year")
expect cut_word("end") == ("end", "")
