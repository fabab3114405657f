import random { Rng }
import ./compiler
import ./model { Model }
import ./network_file
import ./order

const sample = """
  croprisk program 1
  factor rain: low high
  r0 = input rain=low
  r1 = input rain=high
  r2 = 3
  r3 = r1 * r2
  r4 = r0 + r0
  output rain: r4 r3
  end

  """

fn draw_program(edit rng: Rng) -> Program {
  network = network_file.parse(Model.draw(edit rng).file()).network
  compiler.compile(network, order.choose(network).order)
}

test "a compiled program reads back as it was written" (seed: u64) {
  var rng = random.new(seed)
  program = draw_program(edit rng)
  expect parse(write(program)) == program
}

test "a program is refused if a byte is changed, lost or added" (seed: u64, byte: u8) {
  var rng = random.new(seed)
  whole = write(draw_program(edit rng)).into_bytes()
  at = rng.below(whole.size)
  for changed in [
    concat([whole[..at], [byte], whole[at + 1..]]),
    concat([whole[..at], whole[at + 1..]]),
    concat([whole[..at + 1], [byte], whole[at + 1..]]),
  ] {
    if changed != whole { expect parse(lines.decode(changed)) fails Refusal { .. } }
  }
}

test "a listing is written as it was read, however long its constants" {
  text = sample.replace("= 3", "= {"3".repeat(each(1, 6000))}")
  expect write(parse(text)) == text
}

test "a listing that's cut short anywhere is refused" {
  expect parse(sample[..each(0..sample.size - 1)]) fails Refusal { .. }
}

test "a line that doesn't belong in a straight-line program is refused" {
  (from, to, line, message) = each(
    ("r1 * r2", "r1 * r3", 6, "`r3` isn't the register of an earlier step"),
    ("r1 * r2", "r1 - r2", 6, "expected an input, a whole number, a sum or a product"),
    ("r1 * r2", "r1 * r2 * r2", 6, "expected an input, a whole number, a sum or a product"),
    ("= 3", "= 0.3", 5, "expected an input, a whole number, a sum or a product"),
    ("factor rain:", "factor :", 2, "a name is missing"),
    ("r2 = 3\n", "", 5, "expected `r2 = ...`"),
    ("rain=low", "rain=dry", 3, "rain has no state `dry`, only: low high"),
    ("r4 r3", "r4 r5", 8, "`r5` isn't the register of an earlier step"),
    ("r4 r3", "r4", 8, "expected a register for each state of rain"),
    ("output rain: r4 r3\n", "", 7, "expected `output FACTOR: REGISTERS`"),
  )
  expect parse(sample.replace(from, to)) fails refusal and refusal == Refusal { line, message }
}
