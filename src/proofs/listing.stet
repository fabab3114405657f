// Why the text of a program splits back into the lines and the words that it was made from.
part of listing

spec fn lines_of(program: Program) -> [[u8]] {
  layout.covered_lines(program) + [checksum_line(covered_text(program))]
}

// These are the program's lines.
spec fn spell(all: [Line], program: Program) -> Bool {
  have_distinct_names(program.factors)
    and all.size == program.factors.size + program.steps.size + 3
    and all[0].text == heading
    and (every at, factor in program.factors { all[1 + at].text == factor_line(factor) })
    and (every at, step in program.steps {
      all[1 + program.factors.size + at].text == step_line(program.factors, at, step)
    })
    and all[all.size - 2].text == output_line(program)
    and every line in all { is_plain(line.text) }
}

spec fn is_labeled(text: [u8], keyword: [u8], name: [u8], words: [u8]) -> Bool {
  is_word(keyword)
    and is_word(name)
    and is_plain(words)
    and text == keyword + " " + name + ": " + words
}

spec fn can_be_step(step: Step, factors: [Factor], position: Int) -> Bool {
  have_distinct_names(factors) and step.is_about(factors) and step.earliest_position() <= position
}

spec fn ends_with_outputs(
  program: Program,
  factors: [Factor],
  step_count: Int,
  text: [u8],
) -> Bool {
  have_distinct_names(factors)
    and program.factors == factors
    and program.steps.size == step_count
    and text == output_line(program)
}

spec fn step_words(factors: [Factor], step: Step) -> [[u8]] {
  match step {
    :input(factor, state) => ["input".bytes, layout.input_word(factors, factor, state)]
    :constant(number) => [decimal(number.value())]
    :apply(operator, a, b) => [register_word(a), operator.symbol.bytes, register_word(b)]
  }
}

proof fn right_side_splits(factors: [Factor], step: Step) {
  require step.is_about(factors)
  claim right_side(factors, step).word_list() == step_words(factors, step)
  claim is_plain(right_side(factors, step))

  words = step_words(factors, step)
  prove right_side(factors, step) == words.join(" ") by { cases step }
  prove every word in words { is_word(word) } by { cases step }
  lines.joined_words_split(words)
}

proof fn states_split(factor: Factor) {
  claim factor.states.join(" ").word_list() == factor.states and is_plain(factor.states.join(" "))

  lines.joined_words_split(factor.states.map(state => state.bytes))
}

proof fn outputs_split(program: Program) {
  spec words = output_words(program)
  claim words.join(" ").word_list() == words and is_plain(words.join(" "))
  claim every at, word in words { value_of_digits(word[1..], 10) == program.outputs[at] }

  lines.joined_words_split(words)
  prove every at, word in words { value_of_digits(word[1..], 10) == program.outputs[at] } by {
    decimal_back(program.outputs[at])
  }
}

proof fn text_splits_into_lines(program: Program) {
  claim text_of(program).line_list() == lines_of(program)
    and not text_of(program).starts_with("\u{feff}")
  claim every line in lines_of(program) { is_plain(line) }

  prove every factor in program.factors { is_plain(factor_line(factor)) } by {
    states_split(factor)
  }

  prove every at, step in program.steps { is_plain(step_line(program.factors, at, step)) }

  prove is_plain(output_line(program)) by { outputs_split(program) }
  prove is_plain(checksum_line(covered_text(program)))

  prove every line in lines_of(program) { is_plain(line) }
  prove text_of(program) == ended(lines_of(program))

  lines.ended_lines_split(lines_of(program))
}

// Only the last line begins with an e, so no shorter part of the text ends as the whole does.
pub proof fn cut_is_not_intact(program: Program, size: Int) {
  require 0 <= size < text_of(program).size
  claim not is_intact(text_of(program)[..size])

  spec all = layout.covered_lines(program)
  if is_intact(text_of(program)[..size]) {
    text_splits_into_lines(program)
    prove every at, line in all { line == lines_of(program)[at] }
    prove every line in all { is_plain(line) and line[0] != 'e' }

    // The cut's own last line would be one that begins with an e, among the covered lines.
    prove ended(all)[size - 14] == '\n' and ended(all)[size - 13] == 'e'
    lines.break_begins_line(all, size - 13)
  }
}

// Changing one covered byte changes the CRC-32, and so the last line that the file needs.
pub proof fn change_is_not_intact(file: [u8], at: Int, byte: u8) {
  require is_intact(file), 0 <= at < file.size, byte != file[at]
  claim not is_intact(file.with_item_at(at, byte))

  spec last = file.size - 13
  spec changed = file.with_item_at(at, byte)
  if at < last {
    crc.crc32_shows_change(0, file[..last], at, byte)
    checksum_line_tells(file[..last], changed[..last])
  } else {
    // The same bytes are covered, and only one last line fits them.
    prove changed[..last] == file[..last]
  }
}

proof fn checksum_line_tells(a: [u8], b: [u8]) {
  claim if checksum_line(a) == checksum_line(b) { crc.crc32_of(0, a) == crc.crc32_of(0, b) }

  codec.hex_round_trip(big_endian_bytes(crc.crc32_of(0, a), 4))
}

proof fn text_is_intact(program: Program) { claim is_intact(text_of(program)) }
