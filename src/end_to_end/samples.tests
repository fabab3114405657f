// The networks that several topics use, and what the tool makes of them.
import server/scenarios { CommandResult, run_command, write_file }
import ../main { save_program, with_tool }

pub const farm = """
  factor pests: absent present
    3/4 1/4
  factor yield given pests: poor good
    absent: 10% 90%
    present: 0.7 0.3
  ask yield
  case infested: pests=present

  """

pub const farm_program = """
  croprisk program 2
  factor pests: absent present
  factor yield: poor good
  r0 = 3
  r1 = input pests=absent
  r2 = input pests=present
  r3 = 9
  r4 = 7
  r5 = input yield=poor
  r6 = input yield=good
  r7 = r0 * r1
  r8 = r3 * r7
  r9 = r2 * r4
  r10 = r0 * r2
  r11 = r7 + r9
  r12 = r8 + r10
  r13 = r5 * r11
  r14 = r6 * r12
  output yield: r13 r14
  end 13f726a8

  """

pub const farm_report = """
  Order (fewest new links): pests
  Size: 15 steps (4 inputs, 3 constants, 2 additions, 6 multiplications), 333 bytes

  Case infested: pests=present
    yield=poor   70.0%  7/10
    yield=good   30.0%  3/10

  """

pub const maize: [u8] = embed "../../examples/maize.network"

pub const impossible = "impossible: the tables give these observations no chance"

pub const usual_maize: List<Text> = [
  "yield=poor   32.1%  241/750",
  "yield=fair   31.9%  6131/19200",
  "yield=good   35.9%  11499/32000",
]

// What compile prints for one sample case, in place of the example's own.
fn maize_case(words: Str) -> List<Text> {
  report = save_program(concat([maize.cut_bytes("case ").0, "case sample: {words}"]))
  report.lines()[3..].map(line => Text(line.trim()))
}

// A sample case, and run on the saved program, both have to print these lines.
pub fn expect_maize(words: Str, lines: [Text]) {
  with_tool(() => {
    printed = maize_case(words)
    expect printed[0] == "Case sample: {words}" and printed[1..] == lines
    write_file("network", "")
    expect run_command("run phone {words}") == CommandResult {
      exit_code: if lines == [impossible] { 3 } else { 0 },
      stdout: lines.join("\n") + "\n",
    }
  })
}
