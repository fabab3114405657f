// What compile saves, and what it leaves alone.
import server/scenarios {
  CommandResult, check_all_or_nothing, check_concurrent, read_file, run_command, write_file,
}
import ../main { bytes_of, complaint, with_program, with_tool }
import ./samples { farm, farm_program, maize }

test "a program is saved with its checksum, and then gives answers" with scenarios {
  with_program(farm, () => {
    expect read_file("phone") == farm_program
    expect run_command("run phone yield=poor")
      == CommandResult { stdout: "yield=poor  100.0%  1\nyield=good    0.0%  0\n" }
    write_file("copy", farm_program)
    expect run_command("run copy")
      == CommandResult { stdout: "yield=poor   25.0%  1/4\nyield=good   75.0%  3/4\n" }
  })
}

test "the example's program is the very one that phones already have" with scenarios {
  with_program(maize, () => { expect bytes_of("phone").ends_with("\nend ce18e0f6\n") })
}

test "a refused network leaves the earlier program alone" with scenarios {
  with_tool(() => {
    write_file("phone", "earlier")
    write_file("short", farm.replace("0.3", "0.29"))
    expect run_command("compile short -o phone").exit_code == 1
    expect read_file("phone") == "earlier"
  })
}

test "the program is never saved over its network" with scenarios {
  with_tool(() => {
    expect run_command("compile farm -o ./farm")
      == complaint(2, "--out would overwrite the network")
    expect read_file("farm") == farm
  })
}

// Starts with a program that has been saved, and a network that has been revised since.
fn with_revision(scene: fn()) {
  with_tool(() => {
    expect run_command("compile farm -o phone").exit_code == 0
    write_file("revised", farm.replace("3/4 1/4", "1/2 1/2"))
    scene()
  })
}

test "whatever fails, the saved program is the old one or the new one" with scenarios {
  with_revision(() => check_all_or_nothing("compile revised -o phone", reads: ["run phone"]))
}

test "a program can be run while it's being replaced" with scenarios {
  with_revision(() => check_concurrent("compile revised -o phone", "run phone"))
}
