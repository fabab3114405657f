// The exact text of a saved program, as README.md describes it, for claims to use. It spells out
// its own keywords and signs, so that a slip which the writer and the reader share is still caught.
import ./factors { Factor }
import ./lines { ended }
import ./program { Program }
import ./steps { Register, Step }

pub spec fn text_of(program: Program) -> [u8] { ended(lines_of(program)) }

pub spec fn lines_of(program: Program) -> [[u8]] {
  ["croprisk program 1".bytes]
    + factor_lines(program)
    + step_lines(program)
    + [output_line(program), "end".bytes]
}

pub spec fn factor_lines(program: Program) -> [[u8]] {
  program.factors.map(factor => factor_line(factor))
}

pub spec fn factor_line(factor: Factor) -> [u8] {
  "factor " + factor.name + ": " + factor.states.join(" ")
}

pub spec fn step_lines(program: Program) -> [[u8]] {
  range_list(0, program.steps.size).map(at => step_line(program.factors, at, program.steps[at]))
}

pub spec fn step_line(factors: [Factor], at: Register, step: Step) -> [u8] {
  register_word(at) + " = " + right_side(factors, step)
}

pub spec fn right_side(factors: [Factor], step: Step) -> [u8] {
  match step {
    :input(factor, state) => "input " + input_word(factors, factor, state)
    :constant(number) => decimal(number.value())
    :apply(:add, a, b) => register_word(a) + " + " + register_word(b)
    :apply(:multiply, a, b) => register_word(a) + " * " + register_word(b)
  }
}

pub spec fn input_word(factors: [Factor], factor: Size, state: Size) -> [u8] {
  found = factors.get(factor) else return []
  named = found.states.get(state) else return []
  found.name + "=" + named
}

pub spec fn output_line(program: Program) -> [u8] {
  "output " + program.factors[program.target].name + ": " + output_words(program).join(" ")
}

pub spec fn output_words(program: Program) -> [[u8]] {
  program.outputs.map(output => register_word(output))
}

pub spec fn register_word(register: Register) -> [u8] { "r" + decimal(register) }
