// A program as text, which is what goes on the phone. README.md describes it.
part proofs/listing

import codec
import crc
import ./factors { Factor, Outcome, find_factor, have_distinct_names, parse_factor, parse_outcome }
import ./fraction { parse_whole }
import ./lines { Line, Mistake, Refusal, content_lines, cut_word, ended, is_plain, is_word }
import ./program { Program }
import ./steps { Operator, Register, Step }
import ./spec/layout {
  checksum_line, covered_text, factor_line, factor_lines, is_intact, output_line, output_words,
  register_word, right_side, step_line, step_lines, text_of,
}

const heading = "croprisk program 2"
const heading_without_checksum = "croprisk program 1"
const ending_size = "end 01234567\n".size

pub fn write(program: Program) -> Text {
  claim never panics except ["deep recursion"]
  claim result == text_of(program)

  var text = "{heading}\n"
  for at, factor in program.factors {
    invariant text == "{heading}\n" + ended(factor_lines(program)[..at])

    text += "factor {factor.name}: {factor.states.join(" ")}\n"
  }

  for register, step in program.steps {
    invariant text
      == "{heading}\n" + ended(factor_lines(program)) + ended(step_lines(program)[..register])

    text += "r{register} = {step_text(program.factors, step)}\n"
  }

  outputs = program.outputs.map(register => "r{register}").join(" ")
  prove outputs == output_words(program).join(" ")
  text += "output {program.factors[program.target].name}: {outputs}\n"
  prove text == covered_text(program)
  text += ending(text)
  text
}

// The last line, which has the checksum of every byte before it.
fn ending(covered: [u8]) -> Text {
  claim result == checksum_line(covered) + "\n"

  "end {codec.hex(crc.crc32(0, covered).be_bytes())}\n"
}

fn step_text(factors: [Factor], step: Step) -> Text {
  proved require step.is_about(factors)
  claim result == right_side(factors, step)

  match step {
    :input(factor, state) => "input {Outcome { factor, state }.text(factors)}"
    :constant(number) => "{number}"
    :apply(operator, a, b) => "r{a} {operator.symbol} r{b}"
  }
}

pub fn parse(file: Str) -> Program {
  claim never panics except ["deep recursion"]

  // What was written is never refused, and is read as the very same program.
  claim every written: Program {
    if have_distinct_names(written.factors) and file == text_of(written) {
      succeeds and result == written
    }
  }

  claim if succeeds { is_intact(file) }

  all_lines = content_lines(file)
  prove every written: Program {
    if have_distinct_names(written.factors) and file == text_of(written) {
      spell(all_lines, written) and is_intact(file)
    }
  } by {
    text_splits_into_lines(written)
    text_is_intact(written)
  }

  check_heading(all_lines)
  check_ending(file)
  parse_lines(all_lines)
}

fn check_heading(all_lines: [Line]) {
  first = all_lines.first()?.text
  if first == heading_without_checksum {
    fail Refusal {
      line: none,
      message: "this older program has no checksum, so compile its network again",
    }
  }

  if first != heading {
    fail Refusal { line: none, message: "a compiled program begins with `{heading}`" }
  }
}

fn check_ending(file: Str) {
  claim succeeds == is_intact(file)

  // A factor's line may finish with the same two words, so these have to begin their line.
  covered = file.bytes.first_items(max(file.size - ending_size, 0))
  if covered.ends_with("\n") and file.bytes[covered.size..] == ending(covered) { return }

  // A copy that was cut short has lost at least the LF of its last line.
  if file.cut_last_text("\nend ").1 is some(rest) and rest.has('\n') {
    fail Refusal { line: none, message: "the program is damaged, since its checksum doesn't match" }
  }

  fail Refusal { line: none, message: "the program is incomplete" }
}

// The first line and the last have been checked already.
fn parse_lines(all_lines: [Line]) -> Program {
  claim never panics except ["deep recursion"]
  claim every written: Program {
    if spell(all_lines, written) { succeeds and result == written }
  }

  if all_lines.size < 3 {
    fail Refusal { line: all_lines.last()?.number, message: "the program is incomplete" }
  }

  var factors = List<Factor>(), steps = List<Step>()
  for at, line in all_lines[1..all_lines.size - 2] {
    invariant every written: Program {
      if spell(all_lines, written) {
        factors == written.factors[..min(at, written.factors.size)]
          and steps == written.steps[..max(at - written.factors.size, 0)]
      }
    }

    if line.blame(() => parse_declaration(factors, line.text)) is some(factor) {
      factors.push(factor)
    } else {
      steps.push(line.blame(() => parse_step(factors, steps.size, line.text)))
    }
  }

  last = all_lines[all_lines.size - 2]
  (target, outputs) = last.blame(() => parse_outputs(factors, steps.size, last.text))
  Program { factors, target, steps, outputs }
}

// Returns none if the line doesn't declare a factor.
fn parse_declaration(earlier: [Factor], text: Str) -> Factor? {
  claim if is_plain(text) and text[0] == 'r' { succeeds and result is none }
  claim every written: Factor {
    if text == factor_line(written) and every factor in earlier { factor.name != written.name } {
      succeeds and result == written
    }
  }

  found = labeled("factor", text)
  prove every written: Factor {
    if text == factor_line(written) {
      found is some((name, states))
        and name == written.name
        and states.word_list() == written.states
    }
  } by {
    prove is_labeled(text, "factor", written.name, written.states.join(" "))
  }

  (name, states) = try found
  parse_factor(earlier, name, states)
}

// Splits a line such as "KEYWORD NAME: REST" into its name and the rest.
fn labeled(keyword: Str, text: Str) -> (Str, Str)? {
  claim if is_plain(text) and result is not none { text.starts_with(keyword) }
  claim every name: Text {
    every words: List<u8> {
      if is_labeled(text, keyword, name, words) {
        result is some(found) and found.0 == name and found.1 == words
      }
    }
  }

  (first, after) = cut_word(text)
  (label, rest) = cut_word(after)

  if first == keyword { (try label.strip_suffix(":"), rest) } else { none }
}

fn parse_step(factors: [Factor], position: Register, text: Str) -> Step {
  claim every written: Step {
    if can_be_step(written, factors, position) and text == step_line(factors, position, written) {
      succeeds and result == written
    }
  }

  formula = text.strip_prefix("r{position} = ")
    else fail Mistake { message: "expected `r{position} = ...`" }
  not_a_step = Mistake { message: "expected an input, a whole number, a sum or a product" }
  words = formula.words().list()
  prove every written: Step {
    if can_be_step(written, factors, position) and text == step_line(factors, position, written) {
      words == step_words(factors, written)
    }
  } by {
    prove formula == right_side(factors, written)
    right_side_splits(factors, written)
  }

  match words {
    ["input", word] => {
      Outcome { factor, state } = parse_outcome(factors, word)
      :input(factor, state)
    }
    [digits] => :constant(parse_whole(digits) else fail not_a_step)
    [a, symbol, b] => {
      operator = Operator.all.first_where(one => one.symbol == symbol) else fail not_a_step
      :apply(operator, parse_register(a, position), parse_register(b, position))
    }
    else => fail not_a_step
  }
}

fn parse_register(word: Str, step_count: Size) -> Register {
  claim if succeeds { word.size > 0 and result == value_of_digits(word[1..], 10) }
  claim every written: Register {
    if written < step_count and word == register_word(written) { succeeds and result == written }
  }

  if word.strip_prefix("r")?.to_u64() is some(number) and number < u64(step_count) {
    return Register(number)
  }

  fail Mistake { message: "`{word}` isn't the register of an earlier step" }
}

fn parse_outputs(factors: [Factor], step_count: Size, text: Str) -> (Size, List<Register>) {
  claim every written: Program {
    if ends_with_outputs(written, factors, step_count, text) {
      succeeds and result.0 == written.target and result.1 == written.outputs
    }
  }

  found = labeled("output", text)
  prove every written: Program {
    if text == output_line(written) {
      found is some((name, words))
        and name == written.factors[written.target].name
        and words.word_list() == output_words(written)
    }
  } by {
    outputs_split(written)
    prove is_labeled(
      text,
      "output",
      written.factors[written.target].name,
      output_words(written).join(" "),
    )
  }

  (name, words) = found else fail Mistake { message: "expected `output FACTOR: REGISTERS`" }
  target = find_factor(factors, name)
  outputs = words.words().map(word => parse_register(word, step_count))
  prove every at, word in words.word_list() { outputs[at] == value_of_digits(word[1..], 10) }
  prove every written: Program {
    if ends_with_outputs(written, factors, step_count, text) {
      outputs.size == written.outputs.size and every at, output in written.outputs {
        words.word_list()[at] == register_word(output) and outputs[at] == output
      }
    }
  } by {
    outputs_split(written)
  }

  if outputs.size != factors[target].states.size {
    fail Mistake { message: "expected a register for each state of {name}" }
  }

  (target, outputs)
}
