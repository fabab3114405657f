import random { Rng }
import ./compiler
import ./model { Model }
import ./network_file
import ./order

const sample_lines = """
  croprisk program 2
  factor rain: low high
  r0 = input rain=low
  r1 = input rain=high
  r2 = 3
  r3 = r1 * r2
  r4 = r0 + r0
  output rain: r4 r3

  """

// Its checksum is from zlib.
const sample = sample_lines + "end 2b0f6ff1\n"

const damaged = Refusal {
  line: none,
  message: "the program is damaged, since its checksum doesn't match",
}

const incomplete = Refusal { line: none, message: "the program is incomplete" }

fn with_checksum(covered: Str) -> Text { covered + ending(covered) }

expect write(parse(sample)) == sample

fn draw_program(edit rng: Rng) -> Program {
  network = network_file.parse(Model.draw(edit rng).file()).network
  compiler.compile(network, order.choose(network).order)
}

test "a compiled program reads back as it was written" (seed: u64) {
  var rng = random.new(seed)
  program = draw_program(edit rng)
  expect parse(write(program)) == program
}

fn parse_bytes(file: [u8]) -> Program { parse(lines.decode(file)) }

test "a program is refused if a byte is changed, lost or added" (seed: u64, byte: u8) {
  var rng = random.new(seed)
  whole = write(draw_program(edit rng)).into_bytes()
  at = rng.below(whole.size)
  for changed in [
    concat([whole[..at], [byte], whole[at + 1..]]),
    concat([whole[..at], whole[at + 1..]]),
    concat([whole[..at + 1], [byte], whole[at + 1..]]),
  ] {
    if changed != whole { expect parse_bytes(changed) fails Refusal { .. } }
  }
}

test "a listing is written as it was read, however long its constants" {
  text = with_checksum(sample_lines.replace("= 3", "= {"3".repeat(each(1, 6000))}"))
  expect write(parse(text)) == text
}

test "a listing that's cut short anywhere is refused" {
  size = each(0..sample.size)
  no_program = Refusal {
    line: none,
    message: "a compiled program begins with `croprisk program 2`",
  }

  expect parse(sample[..size]) fails refusal
    and refusal == if size < heading.size { no_program } else { incomplete }
}

test "a listing is refused if it's cut after states that look like its checksum" {
  cut = with_checksum("croprisk program 2\nfactor rain: low ")
  expect parse(cut) fails refusal and refusal == incomplete
}

test "a copy that was only tidied or converted is damaged too" {
  checksum = sample[sample_lines.size + "end ".size..]
  tidied: Text = each(
    "\u{feff}" + sample,
    "# for Nakuru\n" + sample,
    sample.replace("= 3", "= 3 # for Nakuru"),
    sample + "# for Nakuru\n",
    sample + "\n",
    sample + sample,
    sample.replace("\n", "\r\n"),
    sample.trim_end() + "\r\n",
    sample.trim_end() + " \n",
    sample_lines + "end " + checksum.upper_ascii(),
    sample_lines + "end 0" + checksum,
  )
  expect parse(tidied) fails refusal and refusal == damaged
}

test "a listing with nothing between its first line and its last is refused" {
  expect parse(with_checksum("croprisk program 2\n")) fails refusal
    and refusal == Refusal { ..incomplete, line: 2 }
}

test "a line that doesn't belong in a straight-line program is refused" {
  (from, to, line, message) = each(
    ("r1 * r2", "r1 * r3", 6, "`r3` isn't the register of an earlier step"),
    ("r1 * r2", "r1 - r2", 6, "expected an input, a whole number, a sum or a product"),
    ("r1 * r2", "r1 * r2 * r2", 6, "expected an input, a whole number, a sum or a product"),
    ("= 3", "= 0.3", 5, "expected an input, a whole number, a sum or a product"),
    ("factor rain:", "factor :", 2, "a name is missing"),
    ("r2 = 3\n", "", 5, "expected `r2 = ...`"),
    ("rain=low", "rain=dry", 3, "rain has no state `dry`, only: low high"),
    ("r4 r3", "r4 r5", 8, "`r5` isn't the register of an earlier step"),
    ("r4 r3", "r4", 8, "expected a register for each state of rain"),
    ("output rain: r4 r3\n", "", 7, "expected `output FACTOR: REGISTERS`"),
  )
  expect parse(with_checksum(sample_lines.replace(from, to))) fails refusal
    and refusal == Refusal { line, message }

  // The damage is what's reported, unless the checksum matches.
  expect parse(sample.replace(from, to)) fails first and first == damaged
}
