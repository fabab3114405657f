// Networks with mistakes, damaged programs, and files of either kind that aren't text.
import server/scenarios { CommandResult, run_command, write_file }
import ../main { bytes_of, complaint, with_program, with_tool }
import ./samples { farm, farm_program, maize }

test "a network with a mistake is refused" with scenarios {
  with_tool(() => {
    write_file("short", farm.replace("0.3", "0.29"))
    expect run_command("compile short")
      == complaint(1, "short:5: this row of yield totals 99/100, and not 1")
    write_file("empty", "")
    expect run_command("compile empty") == complaint(1, "empty: there's no line `ask FACTOR`")
  })
}

test "a lone carriage return can't hide an observation in a comment" with scenarios {
  with_tool(() => {
    write_file("farm", farm.replace("infested: ", "infested: # from the visit\r"))
    expect run_command("compile farm")
      == complaint(1, "farm:7: this line has a carriage return with no line feed after it")
  })
}

test "a damaged, an older and a malformed program are each refused as that" with scenarios {
  with_tool(() => {
    write_file("copy", farm_program.replace("r0 = 3", "r0 = 8"))
    expect run_command("run copy")
      == complaint(1, "copy: the program is damaged, since its checksum doesn't match")
    write_file("old", farm_program.replace("program 2", "program 1").replace(" 13f726a8", ""))
    expect run_command("run old")
      == complaint(1, "old: this older program has no checksum, so compile its network again")
    write_file(
      "odd",
      farm_program.replace("r0 = 3", "r0 = r1 + r2").replace("13f726a8", "0e210c09"),
    )
    expect run_command("run odd")
      == complaint(1, "odd:4: `r1` isn't the register of an earlier step")
  })
}

test "the example's program is refused with two digits swapped" with scenarios {
  with_program(maize, () => {
    write_file("copy", bytes_of("phone").replace("r9 = 19\n", "r9 = 91\n"))
    expect run_command("run copy rainfall=low soil=sandy")
      == complaint(1, "copy: the program is damaged, since its checksum doesn't match")
  })
}

fn with_accents(scene: fn()) {
  with_program(farm.replace("pests", "mbũri").replace("good", "≥2t"), scene)
}

test "a program that's cut short at any byte is refused" with scenarios {
  with_accents(() => {
    whole = bytes_of("phone")
    for size in 0..whole.size {
      write_file("cut", whole[..size])
      expect run_command("run cut") is CommandResult { exit_code: 1, stdout: "", .. }
    }
  })
}

test "a program with a bit flipped in any byte is refused" with scenarios {
  with_accents(() => {
    whole = bytes_of("phone")
    for at, byte in whole {
      write_file("flipped", concat([whole[..at], [byte ^ 1], whole[at + 1..]]))
      expect run_command("run flipped") is CommandResult { exit_code: 1, stdout: "", .. }
    }
  })
}

test "a file that isn't UTF-8 is refused, with its line" with scenarios {
  with_tool(() => {
    // An editor that saves in Windows-1252 writes a degree sign as this one byte.
    write_file("windows", concat([farm, "# over 30", [0xb0], "C"]))
    expect run_command("compile windows") == complaint(1, "windows:8: this line isn't UTF-8 text")
    write_file("both", concat(["\r", farm, [0xb0]]))
    expect run_command("compile both") == complaint(1, "both:8: this line isn't UTF-8 text")
    write_file("cut", "croprisk program 2\nfactor mbũ".bytes[..29])
    expect run_command("run cut") == complaint(1, "cut:2: this line isn't UTF-8 text")
  })
}

test "a stray byte anywhere in either kind of file is blamed on its line" with scenarios {
  (command, path) = each(("compile", "network"), ("run", "phone"))
  with_accents(() => {
    whole = bytes_of(path)
    var line = 1
    for at, byte in whole {
      write_file("stray", concat([whole[..at], [0xff], whole[at..]]))
      expect run_command("{command} stray")
        == complaint(1, "stray:{line}: this line isn't UTF-8 text")
      if byte == '\n' { line += 1 }
    }
  })
}
