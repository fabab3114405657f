// These tests run the real main on a simulated machine.
import server/scenarios { CommandResult, run_command, start_command, write_file }

const field = """
  factor pests: absent present
    3/4 1/4
  factor yield given pests: failed good
    absent: 0 1
    present: 0.7 0.3
  ask yield
  case unvisited:
  case infested: pests=present
  case muddled: pests=absent yield=failed
  """

const field_report = """
  Order (fewest new links): pests
  Size: 14 steps (4 inputs, 3 constants, 1 addition, 6 multiplications)

  Case unvisited: nothing observed
    yield=failed   17.5%  7/40
    yield=good     82.5%  33/40

  Case infested: pests=present
    yield=failed   70.0%  7/10
    yield=good     30.0%  3/10

  Case muddled: pests=absent yield=failed
    impossible: the tables give these observations no chance

  """

fn with_tool(scene: fn()) {
  scenarios.run(main, autostart: false, files: [("field", field)], scene)
}

fn complaint(exit_code: u8, message: Str) -> CommandResult {
  CommandResult { exit_code, stderr: "croprisk: {message}\n" }
}

test "compile reports the order and the size, and answers the sample cases" with scenarios {
  with_tool(() => {
    expect run_command("compile field") == CommandResult { stdout: field_report }
  })
}

test "a network with a mistake is refused" with scenarios {
  with_tool(() => {
    write_file("short", field.replace("0.3", "0.29"))
    expect run_command("compile short")
      == complaint(1, "short:5: this row of yield totals 99/100, and not 1")
    write_file("empty", "")
    expect run_command("compile empty") == complaint(1, "empty: there's no line `ask FACTOR`")
  })
}

test "a missing file or a wrong command line exits with 2" with scenarios {
  with_tool(() => {
    expect run_command("compile x") == complaint(2, "\"x\": no such file or folder")
    expect run_command("compile").exit_code == 2
    expect run_command("--help").stdout.contains("usage")
  })
}

test "a reader that goes away ends the tool with 141" with scenarios {
  with_tool(() => {
    process = start_command("compile field")
    process.close_output()
    expect process.wait_for_exit(1m) == 141
  })
}
