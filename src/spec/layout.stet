// The exact text of a saved program, as README.md describes it, for claims to use. It spells out
// its own keywords and signs, so that a slip which the writer and the reader share is still caught.
import codec
import crc
import ../factors { Factor }
import ../lines { ended }
import ../program { Program }
import ../steps { Register, Step }

pub spec fn text_of(program: Program) -> [u8] {
  covered_text(program) + checksum_line(covered_text(program)) + "\n"
}

// All that comes before the last line.
pub spec fn covered_text(program: Program) -> [u8] { ended(covered_lines(program)) }

pub spec fn covered_lines(program: Program) -> [[u8]] {
  ["croprisk program 2".bytes]
    + factor_lines(program)
    + step_lines(program)
    + [output_line(program)]
}

pub spec fn checksum_line(covered: [u8]) -> [u8] {
  "end " + codec.hex_of(big_endian_bytes(crc.crc32_of(0, covered), 4))
}

// The file's last line, of 13 bytes with its LF, has the checksum of every byte before it.
pub spec fn is_intact(file: [u8]) -> Bool {
  last = file.size - 13
  last > 0 and file[last - 1] == '\n' and file[last..] == checksum_line(file[..last]) + "\n"
}

pub spec fn factor_lines(program: Program) -> [[u8]] {
  program.factors.map(factor => factor_line(factor))
}

pub spec fn factor_line(factor: Factor) -> [u8] {
  "factor " + factor.name + ": " + factor.states.join(" ")
}

pub spec fn step_lines(program: Program) -> [[u8]] {
  range_list(0, program.steps.size).map(at => step_line(program.factors, at, program.steps[at]))
}

pub spec fn step_line(factors: [Factor], at: Register, step: Step) -> [u8] {
  register_word(at) + " = " + right_side(factors, step)
}

pub spec fn right_side(factors: [Factor], step: Step) -> [u8] {
  match step {
    :input(factor, state) => "input " + input_word(factors, factor, state)
    :constant(number) => decimal(number.value())
    :apply(:add, a, b) => register_word(a) + " + " + register_word(b)
    :apply(:multiply, a, b) => register_word(a) + " * " + register_word(b)
  }
}

pub spec fn input_word(factors: [Factor], factor: Size, state: Size) -> [u8] {
  found = factors.get(factor) else return []
  named = found.states.get(state) else return []
  found.name + "=" + named
}

pub spec fn output_line(program: Program) -> [u8] {
  "output " + program.factors[program.target].name + ": " + output_words(program).join(" ")
}

pub spec fn output_words(program: Program) -> [[u8]] {
  program.outputs.map(output => register_word(output))
}

pub spec fn register_word(register: Register) -> [u8] { "r" + decimal(register) }
