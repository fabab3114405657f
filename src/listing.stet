// A program as text, which is what goes on the phone. README.md describes it.
import ./factors { Factor, Observation, find_factor, parse_factor, parse_observation }
import ./fraction { parse_whole }
import ./layout { ended, factor_lines, right_side, step_lines, text_of }
import ./lines { Mistake, Refusal, content_lines, cut_word }
import ./program { Program }
import ./steps { Operator, Register, Step }

const heading = "croprisk program 1"

pub fn write(program: Program) -> Text {
  claim never panics except ["deep recursion"]
  claim result == text_of(program)

  var text = "{heading}\n"
  for at, factor in program.factors {
    invariant text == "{heading}\n" + ended(factor_lines(program)[..at])

    text += "factor {factor.name}: {factor.states.join(" ")}\n"
  }

  for register, step in program.steps {
    invariant text
      == "{heading}\n" + ended(factor_lines(program)) + ended(step_lines(program)[..register])

    text += "r{register} = {step_text(program.factors, step)}\n"
  }

  outputs = program.outputs.map(register => "r{register}").join(" ")
  prove outputs == layout.output_words(program).join(" ")
  text + "output {program.factors[program.target].name}: {outputs}\nend\n"
}

fn step_text(factors: [Factor], step: Step) -> Text {
  proved require step.is_about(factors)
  claim result == right_side(factors, step)

  match step {
    :input(factor, state) => "input {Observation { factor, state }.text(factors)}"
    :constant(number) => "{number}"
    :apply(operator, a, b) => "r{a} {operator.symbol} r{b}"
  }
}

pub fn parse(file: Str) -> Program {
  claim never panics except ["deep recursion"]

  all_lines = content_lines(file)
  if all_lines.first()?.text != heading {
    fail Refusal { line: none, message: "a compiled program begins with `{heading}`" }
  }

  // Without the last line, a copy that was cut short could have r1 as an output in place of r123.
  if all_lines.size < 3 or all_lines.last()?.text != "end" {
    fail Refusal { line: none, message: "the program is incomplete" }
  }

  var factors = List<Factor>(), steps = List<Step>()
  for line in all_lines[1..all_lines.size - 2] {
    if labeled("factor", line.text) is some((name, states)) {
      factors.push(line.blame(() => parse_factor(factors, name, states)))
    } else {
      steps.push(line.blame(() => parse_step(factors, steps.size, line.text)))
    }
  }

  output_line = all_lines[all_lines.size - 2]
  (target, outputs) = output_line.blame(() => parse_outputs(factors, steps.size, output_line.text))
  Program { factors, target, steps, outputs }
}

// Splits a line such as "KEYWORD NAME: REST" into its name and the rest.
fn labeled(keyword: Str, text: Str) -> (Str, Str)? {
  (first, after) = cut_word(text)
  (label, rest) = cut_word(after)
  if first == keyword { (try label.strip_suffix(":"), rest) } else { none }
}

fn parse_step(factors: [Factor], position: Register, text: Str) -> Step {
  right_side = text.strip_prefix("r{position} = ")
    else fail Mistake { message: "expected `r{position} = ...`" }
  not_a_step = Mistake { message: "expected an input, a whole number, a sum or a product" }
  match right_side.words().list() {
    ["input", word] => {
      Observation { factor, state } = parse_observation(factors, word)
      :input(factor, state)
    }
    [digits] => :constant(parse_whole(digits) else fail not_a_step)
    [a, symbol, b] => {
      operator = Operator.all.first_where(one => one.symbol == symbol) else fail not_a_step
      :apply(operator, parse_register(a, position), parse_register(b, position))
    }
    else => fail not_a_step
  }
}

fn parse_register(word: Str, step_count: Size) -> Register {
  if word.strip_prefix("r")?.to_u64() is some(number) and number < u64(step_count) {
    return Register(number)
  }

  fail Mistake { message: "`{word}` isn't the register of an earlier step" }
}

fn parse_outputs(factors: [Factor], step_count: Size, text: Str) -> (Size, List<Register>) {
  (name, words) = labeled("output", text)
    else fail Mistake { message: "expected `output FACTOR: REGISTERS`" }
  target = find_factor(factors, name)
  outputs = words.words().map(word => parse_register(word, step_count))
  if outputs.size != factors[target].states.size {
    fail Mistake { message: "expected a register for each state of {name}" }
  }

  (target, outputs)
}
