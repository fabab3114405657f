// Runs the real main on a simulated machine. These are the helpers for that, and the tests of the
// command line itself. The rest are in end_to_end/, by topic.
import server/scenarios { CommandResult, read_file_bytes, run_command, start_command, write_file }
import ./end_to_end/samples { farm }

// Starts with the file `farm` on the disk.
pub fn with_tool(scene: fn()) {
  scenarios.run(main, autostart: false, files: [("farm", farm)], scene)
}

// Compiles the file `network` to the file `phone`, and returns the report.
pub fn save_program(network: [u8]) -> Text {
  write_file("network", network)
  compiled = run_command("compile network -o phone")
  expect compiled.exit_code == 0
  compiled.stdout
}

// Starts with this network's program saved as `phone`.
pub fn with_program(network: [u8], scene: fn()) {
  with_tool(() => {
    _ = save_program(network)
    scene()
  })
}

pub fn bytes_of(path: Str) -> List<u8> { read_file_bytes(path) else panic("the file was written") }

pub fn complaint(exit_code: u8, message: Str) -> CommandResult {
  CommandResult { exit_code, stderr: "croprisk: {message}\n" }
}

test "a missing file or a wrong command line exits with 2" with scenarios {
  with_tool(() => {
    expect run_command("compile x") == complaint(2, "\"x\": no such file or folder")
    expect run_command("compile").exit_code == 2
    expect run_command("--help").stdout.contains("usage")
  })
}

test "a factor whose name begins with a dash is observed after --" with scenarios {
  with_program(farm.replace("pests", "-pests"), () => {
    expect run_command("run phone -pests=present").exit_code == 2
    expect run_command("run phone -- -pests=present")
      == CommandResult { stdout: "yield=poor   70.0%  7/10\nyield=good   30.0%  3/10\n" }
  })
}

test "a reader that goes away ends the tool with 141" with scenarios {
  with_tool(() => {
    process = start_command("compile farm")
    process.close_output()
    expect process.wait_for_exit(1m) == 141
  })
}
