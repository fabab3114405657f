// What compile reports, and what run answers from the program that it saves.
import server/scenarios { CommandResult, run_command, write_file }
import ../main { bytes_of, complaint, save_program, with_tool }
import ./samples { farm, farm_report, maize }

// Here a crop can't fail without pests, and the yield's states differ in length.
fn hardy_farm() -> Text {
  farm.cut_text("case ").0.replace("poor", "failed").replace("10% 90%", "0 1")
    + "case unvisited:\ncase infested: pests=present\ncase muddled: pests=absent yield=failed"
}

const hardy_report = """
  Order (fewest new links): pests
  Size: 14 steps (4 inputs, 3 constants, 1 addition, 6 multiplications), 323 bytes

  Case unvisited: nothing observed
    yield=failed   17.5%  7/40
    yield=good     82.5%  33/40

  Case infested: pests=present
    yield=failed   70.0%  7/10
    yield=good     30.0%  3/10

  Case muddled: pests=absent yield=failed
    impossible: the tables give these observations no chance

  """

test "compile reports the order and the size, and answers the sample cases" with scenarios {
  with_tool(() => {
    write_file("farm", hardy_farm())
    expect run_command("compile farm") == CommandResult { stdout: hardy_report }
  })
}

test "run answers from the saved program alone" with scenarios {
  with_tool(() => {
    write_file("farm", hardy_farm())
    expect run_command("compile farm -o phone") == CommandResult { stdout: hardy_report }
    write_file("farm", "")
    expect run_command("run phone pests=present")
      == CommandResult { stdout: "yield=failed   70.0%  7/10\nyield=good     30.0%  3/10\n" }
    expect run_command("run phone yield=failed pests=absent") == CommandResult {
      exit_code: 3,
      stdout: "impossible: the tables give these observations no chance\n",
    }

    expect run_command("run phone pests=some")
      == complaint(2, "pests has no state `some`, only: absent present")
    expect run_command("run farm")
      == complaint(1, "farm: a compiled program begins with `croprisk program 2`")
  })
}

test "the size is that of the saved file in bytes, whether or not it's saved" with scenarios {
  (name, line_end, size) = each(("pests", "\n", 333), ("mbũri", "\r\n", 336))
  with_tool(() => {
    write_file("farm", farm.replace("pests", name).replace("\n", line_end))
    reported = CommandResult { stdout: farm_report.replace("pests", name).replace("333", "{size}") }
    expect run_command("compile farm") == reported
    expect run_command("compile farm -o phone") == reported
    expect bytes_of("phone").size == size
  })
}

test "the example gives what README.md shows" with scenarios {
  with_tool(() => {
    expect save_program(maize).lines()[..7] == [
      "Order (fewest new links): leaves soil rainfall moisture pests",
      "Size: 146 steps (16 inputs, 16 constants, 38 additions, 76 multiplications), 2,665 bytes",
      "",
      "Case nothing known: nothing observed",
      "  yield=poor   32.1%  241/750",
      "  yield=fair   31.9%  6131/19200",
      "  yield=good   35.9%  11499/32000",
    ]
    write_file("copy", bytes_of("phone"))  // A thorough run damages the files that a test writes.
    expect run_command("run copy rainfall=low soil=sandy").stdout.lines() == [
      "yield=poor   66.0%  33/50",
      "yield=fair   26.5%  2123/8000",
      "yield=good    7.5%  597/8000",
    ]
  })
}
