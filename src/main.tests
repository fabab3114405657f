// These tests run the real main on a simulated machine.
import random
import server/scenarios {
  CommandResult, check_all_or_nothing, check_concurrent, read_file, read_file_bytes, run_command,
  start_command, write_file,
}

const farm = """
  factor pests: absent present
    3/4 1/4
  factor yield given pests: poor good
    absent: 10% 90%
    present: 0.7 0.3
  ask yield
  case infested: pests=present

  """

// Here a crop can't fail without pests, and the yield's states differ in length.
fn hardy_farm() -> Text {
  farm.cut_text("case ").0.replace("poor", "failed").replace("10% 90%", "0 1")
    + "case unvisited:\ncase infested: pests=present\ncase muddled: pests=absent yield=failed"
}

const hardy_report = """
  Order (fewest new links): pests
  Size: 14 steps (4 inputs, 3 constants, 1 addition, 6 multiplications), 323 bytes

  Case unvisited: nothing observed
    yield=failed   17.5%  7/40
    yield=good     82.5%  33/40

  Case infested: pests=present
    yield=failed   70.0%  7/10
    yield=good     30.0%  3/10

  Case muddled: pests=absent yield=failed
    impossible: the tables give these observations no chance

  """

fn with_tool(scene: fn()) {
  scenarios.run(main, autostart: false, files: [("farm", farm)], scene)
}

const maize: [u8] = embed "../examples/maize.network"

// Compiles the file `network` to the file `phone`, and returns the report.
fn save_program(network: [u8]) -> Text {
  write_file("network", network)
  compiled = run_command("compile network -o phone")
  expect compiled.exit_code == 0
  compiled.stdout
}

// Starts with this network's program saved as `phone`.
fn with_program(network: [u8], scene: fn()) {
  with_tool(() => {
    _ = save_program(network)
    scene()
  })
}

fn bytes_of(path: Str) -> List<u8> { read_file_bytes(path) else panic("the file was written") }

fn complaint(exit_code: u8, message: Str) -> CommandResult {
  CommandResult { exit_code, stderr: "croprisk: {message}\n" }
}

test "compile reports the order and the size, and answers the sample cases" with scenarios {
  with_tool(() => {
    write_file("farm", hardy_farm())
    expect run_command("compile farm") == CommandResult { stdout: hardy_report }
  })
}

test "a network with a mistake is refused" with scenarios {
  with_tool(() => {
    write_file("short", farm.replace("0.3", "0.29"))
    expect run_command("compile short")
      == complaint(1, "short:5: this row of yield totals 99/100, and not 1")
    write_file("empty", "")
    expect run_command("compile empty") == complaint(1, "empty: there's no line `ask FACTOR`")
  })
}

test "run answers from the saved program alone" with scenarios {
  with_tool(() => {
    write_file("farm", hardy_farm())
    expect run_command("compile farm -o phone") == CommandResult { stdout: hardy_report }
    write_file("farm", "")
    expect run_command("run phone pests=present")
      == CommandResult { stdout: "yield=failed   70.0%  7/10\nyield=good     30.0%  3/10\n" }
    expect run_command("run phone yield=failed pests=absent") == CommandResult {
      exit_code: 3,
      stdout: "impossible: the tables give these observations no chance\n",
    }

    expect run_command("run phone pests=some")
      == complaint(2, "pests has no state `some`, only: absent present")
    expect run_command("run farm")
      == complaint(1, "farm: a compiled program begins with `croprisk program 2`")
  })
}

const farm_program = """
  croprisk program 2
  factor pests: absent present
  factor yield: poor good
  r0 = 3
  r1 = input pests=absent
  r2 = input pests=present
  r3 = 9
  r4 = 7
  r5 = input yield=poor
  r6 = input yield=good
  r7 = r0 * r1
  r8 = r3 * r7
  r9 = r2 * r4
  r10 = r0 * r2
  r11 = r7 + r9
  r12 = r8 + r10
  r13 = r5 * r11
  r14 = r6 * r12
  output yield: r13 r14
  end 13f726a8

  """

test "a program is saved with its checksum, and then gives answers" with scenarios {
  with_program(farm, () => {
    expect read_file("phone") == farm_program
    expect run_command("run phone yield=poor")
      == CommandResult { stdout: "yield=poor  100.0%  1\nyield=good    0.0%  0\n" }
    write_file("copy", farm_program)
    expect run_command("run copy")
      == CommandResult { stdout: "yield=poor   25.0%  1/4\nyield=good   75.0%  3/4\n" }
  })
}

const farm_report = """
  Order (fewest new links): pests
  Size: 15 steps (4 inputs, 3 constants, 2 additions, 6 multiplications), 333 bytes

  Case infested: pests=present
    yield=poor   70.0%  7/10
    yield=good   30.0%  3/10

  """

test "the size is that of the saved file in bytes, whether or not it's saved" with scenarios {
  (name, line_end, size) = each(("pests", "\n", 333), ("mbũri", "\r\n", 336))
  with_tool(() => {
    write_file("farm", farm.replace("pests", name).replace("\n", line_end))
    reported = CommandResult { stdout: farm_report.replace("pests", name).replace("333", "{size}") }
    expect run_command("compile farm") == reported
    expect run_command("compile farm -o phone") == reported
    expect bytes_of("phone").size == size
  })
}

test "a damaged, an older and a malformed program are each refused as that" with scenarios {
  with_tool(() => {
    write_file("copy", farm_program.replace("r0 = 3", "r0 = 8"))
    expect run_command("run copy")
      == complaint(1, "copy: the program is damaged, since its checksum doesn't match")
    write_file("old", farm_program.replace("program 2", "program 1").replace(" 13f726a8", ""))
    expect run_command("run old")
      == complaint(1, "old: this older program has no checksum, so compile its network again")
    write_file(
      "odd",
      farm_program.replace("r0 = 3", "r0 = r1 + r2").replace("13f726a8", "0e210c09"),
    )
    expect run_command("run odd")
      == complaint(1, "odd:4: `r1` isn't the register of an earlier step")
  })
}

test "the example gives what README.md shows" with scenarios {
  with_tool(() => {
    expect save_program(maize).lines()[1]
      == "Size: 146 steps (16 inputs, 16 constants, 38 additions, 76 multiplications), 2,665 bytes"
    write_file("copy", bytes_of("phone"))  // A thorough run damages the files that a test writes.
    expect run_command("run copy rainfall=low soil=sandy").stdout.lines() == [
      "yield=poor   66.0%  33/50",
      "yield=fair   26.5%  2123/8000",
      "yield=good    7.5%  597/8000",
    ]
  })
}

test "the example's program is the very one that phones already have" with scenarios {
  with_program(maize, () => { expect bytes_of("phone").ends_with("\nend ce18e0f6\n") })
}

// What compile prints for one sample case, in place of the example's own.
fn maize_case(words: Str) -> List<Text> {
  report = save_program(concat([maize.cut_bytes("case ").0, "case sample: {words}"]))
  report.lines()[3..].map(line => Text(line.trim()))
}

// A sample case, and run on the saved program, both have to print these lines.
fn expect_maize(words: Str, lines: [Text]) {
  with_tool(() => {
    printed = maize_case(words)
    expect printed[0] == "Case sample: {words}" and printed[1..] == lines
    write_file("network", "")
    expect run_command("run phone {words}") == CommandResult {
      exit_code: if lines == [impossible] { 3 } else { 0 },
      stdout: lines.join("\n") + "\n",
    }
  })
}

const impossible = "impossible: the tables give these observations no chance"

const usual_maize: List<Text> = [
  "yield=poor   32.1%  241/750",
  "yield=fair   31.9%  6131/19200",
  "yield=good   35.9%  11499/32000",
]

test "a list leaves the tables to decide among its states" with scenarios {
  expect_maize("rainfall=normal,low", [
    "yield=poor   34.8%  139/400",
    "yield=fair   31.5%  121027/384000",
    "yield=good   33.7%  129533/384000",
  ])
}

test "listing every state changes nothing" with scenarios {
  expect_maize("soil=clay,sandy,loam", usual_maize)
}

test "two lists leave the states that they share" with scenarios {
  expect_maize("rainfall=low,normal rainfall=high,low soil=sandy", [
    "yield=poor   66.0%  33/50",
    "yield=fair   26.5%  2123/8000",
    "yield=good    7.5%  597/8000",
  ])
}

test "lists that share no state are impossible" with scenarios {
  expect_maize("soil=sandy,loam soil=clay", [impossible])
}

test "the factor that's asked about may have a list" with scenarios {
  expect_maize("yield=poor,fair", [
    "yield=poor   50.2%  30848/61503",
    "yield=fair   49.8%  30655/61503",
    "yield=good    0.0%  0",
  ])
}

test "a forecast for a factor with no causes is like rewriting its row" with scenarios {
  expect_maize("rainfall=high:1/10,low:60%,normal:0.30", [
    "yield=poor   42.7%  2563/6000",
    "yield=fair   30.5%  146213/480000",
    "yield=good   26.8%  128747/480000",
  ])
}

test "forecasting the usual chances changes nothing" with scenarios {
  expect_maize("pests=few:71%,many:29%", usual_maize)
}

test "a forecast alone leaves its factor with just those chances" with scenarios {
  expect_maize("yield=poor:1/2,fair:1/3,good:1/6", [
    "yield=poor   50.0%  1/2",
    "yield=fair   33.3%  1/3",
    "yield=good   16.7%  1/6",
  ])
}

test "an observation shifts a forecast's chances" with scenarios {
  expect_maize("leaves=chewed rainfall=low:60%,normal:30%,high:10%", [
    "yield=poor   59.8%  106211/177600",
    "yield=fair   27.4%  974041/3552000",
    "yield=good   12.8%  453739/3552000",
  ])
}

test "several forecasts and lists all hold at once" with scenarios {
  forecasts = "pests=few:20%,many:80% rainfall=low:45%,normal:35%,high:20%"
  expect_maize("{forecasts} rainfall=low,normal soil=loam,clay", [
    "yield=poor   54.9%  1707049/3108800",
    "yield=fair   30.1%  34943/116000",
    "yield=good   15.0%  2326393/15544000",
  ])
}

test "a state that's forecast at 0 is ruled out" with scenarios {
  expect_maize("rainfall=low:100%,normal:0,high:0 moisture=waterlogged", [impossible])
}

test "run refuses a forecast that leaves a state out, and a second forecast" with scenarios {
  with_program(maize, () => {
    expect run_command("run phone rainfall=low:60%,normal:40%")
      == complaint(2, "the forecast of rainfall leaves out: high")
    expect run_command("run phone pests=few:1/2,many:1/2 pests=few:1/2,many:1/2")
      == complaint(2, "pests already has a forecast")
  })
}

test "a factor that's unknown is answered as if its word were left out" with scenarios {
  expect_maize("rainfall=low soil=sandy pests=unknown", [
    "yield=poor   66.0%  33/50",
    "yield=fair   26.5%  2123/8000",
    "yield=good    7.5%  597/8000",
  ])
}

test "a blank form has the usual chances, and its words in its heading" with scenarios {
  expect_maize(
    "rainfall=unknown soil=unknown moisture=unknown pests=unknown leaves=unknown yield=unknown",
    usual_maize,
  )
}

test "a form may have some factors observed, and the rest unknown" with scenarios {
  expect_maize(
    "rainfall=normal soil=unknown moisture=unknown pests=unknown leaves=chewed yield=unknown",
    [
      "yield=poor   36.2%  208/575",
      "yield=fair   37.4%  20633/55200",
      "yield=good   26.4%  14599/55200",
    ],
  )
}

test "unknown leaves an observation standing, in either order" with scenarios {
  expect_maize(each("pests=many pests=unknown", "pests=unknown pests=unknown pests=many"), [
    "yield=poor   58.0%  3363/5800",
    "yield=fair   31.2%  43369/139200",
    "yield=good   10.9%  15119/139200",
  ])
}

test "unknown leaves a list standing" with scenarios {
  expect_maize("rainfall=low,normal rainfall=unknown soil=unknown", [
    "yield=poor   34.8%  139/400",
    "yield=fair   31.5%  121027/384000",
    "yield=good   33.7%  129533/384000",
  ])
}

test "unknown leaves a forecast standing" with scenarios {
  forecast = "rainfall=low:60%,normal:30%,high:10%"
  expect_maize("rainfall=unknown {forecast} leaves=chewed rainfall=unknown", [
    "yield=poor   59.8%  106211/177600",
    "yield=fair   27.4%  974041/3552000",
    "yield=good   12.8%  453739/3552000",
  ])
}

test "unknown leaves impossible observations impossible" with scenarios {
  expect_maize("rainfall=low moisture=waterlogged moisture=unknown", [impossible])
}

test "run refuses an unknown that's misspelled, or isn't alone" with scenarios {
  (words, message) = each(
    ("rainfall=low pest=unknown", "no factor called `pest` has been declared"),
    ("pests=Unknown", "pests has no state `Unknown`, only: few many"),
    ("pests=", "pests has no state ``, only: few many"),
    ("pests=few,unknown", "pests has no state `unknown`, only: few many"),
    ("pests=few:1/2,many:1/4,unknown:1/4", "pests has no state `unknown`, only: few many"),
  )
  with_program(maize, () => {
    expect run_command("run phone {words}") == complaint(2, message)
  })
}

test "a sample case's misspelled factor refuses the network, even if it's unknown" with scenarios {
  network = """
    factor pests: few many
      3/4 1/4
    ask pests
    case not checked: pests=unknown
    case misspelled: pest=unknown
    """
  with_tool(() => {
    write_file("farm", network)
    expect run_command("compile farm")
      == complaint(1, "farm:5: no factor called `pest` has been declared")
  })
}

const observed = "was observed in its state `unknown`, and not that it wasn't observed"
const unobserved = "wasn't observed, and not that it has this state"

fn warning(factor: Str, state: Str, meaning: Str) -> Text {
  "croprisk: warning: {factor} has a state called `{state}`, and `{factor}=unknown` will mean "
    + "that {factor} {meaning}, so consider renaming the state\n"
}

test "a state that's called unknown is still observed, in a case and by run" with scenarios {
  with_tool(() => {
    write_file("farm", farm.replace("present", "unknown"))
    expect run_command("compile farm -o phone") == CommandResult {
      stdout: farm_report.replace("present", "unknown"),
      stderr: warning("pests", "unknown", observed),
    }

    expect run_command("run phone pests=unknown yield=unknown")
      == CommandResult { stdout: "yield=poor   70.0%  7/10\nyield=good   30.0%  3/10\n" }
  })
}

const varieties = """
  factor variety: local hybrid unknown
    1/2 1/4 1/4
  factor yield given variety: poor good
    local:   0.4 0.6
    hybrid:  0.3 0.7
    unknown: 0.7 0.3
  ask yield

  """

test "compile warns of a state called unknown, and reports as usual" with scenarios {
  (state, meaning, poor, good) = each(
    ("unknown", observed, "70.0%  7/10", "30.0%  3/10"),
    ("Unknown", unobserved, "45.0%  9/20", "55.0%  11/20"),
  )
  stdout = """
    Order (fewest new links): variety
    Size: 23 steps (5 inputs, 5 constants, 4 additions, 9 multiplications), 466 bytes

    Case ticked: variety=unknown
      yield=poor   {poor}
      yield=good   {good}

    """
  with_tool(() => {
    write_file("farm", varieties.replace("unknown", state) + "case ticked: variety=unknown\n")
    expect run_command("compile farm")
      == CommandResult { stdout, stderr: warning("variety", state, meaning) }
  })
}

fn draw_spelling(edit rng: random.Rng) -> Text {
  if rng.below(3) == 0 { return "unknown" }
  List.filled_by(7, at => ["unknown", "UNKNOWN"][rng.below(2)][at..at + 1]).join("")
}

test "each spelling of unknown gets a warning, and nothing else does" (seed: u64) with scenarios {
  var rng = random.new(seed), network = "", warnings = ""
  for factor in ["soil", "unknown", "mbũri", `"a\b"`] {
    spellings = Set.of(List.filled_by(rng.below(4), _ => draw_spelling(edit rng)))
    var states = spellings.keys() + ["unknown_variety", "not-Unknown", "unknow"]
    rng.shuffle(edit states)
    network += "factor {factor}: {states.join(" ")}\n  1{" 0".repeat(states.size - 1)}\n"
    meaning = if spellings.has("unknown") { observed } else { unobserved }
    for state in states {
      if spellings.has(state) { warnings += warning(factor, state, meaning) }
    }
  }

  with_tool(() => {
    write_file("farm", network + "ask soil")
    compiled = run_command("compile farm -o phone")
    expect compiled.exit_code == 0 and compiled.stderr == warnings
    expect run_command("run phone") is CommandResult { exit_code: 0, stderr: "", .. }
  })
}

test "a refused network gets no warning" with scenarios {
  with_tool(() => {
    write_file("farm", varieties + "case late: yield=fair\n")
    expect run_command("compile farm")
      == complaint(1, "farm:8: yield has no state `fair`, only: poor good")
  })
}

const locusts = """
  factor pests: absent present locusts
    3/4 1/4 0
  factor yield given pests: poor good
    absent: 10% 90%
    present: 0.7 0.3
    locusts: 1 0
  ask yield

  """

test "a state that usually has no chance may be listed, but only forecast at 0" with scenarios {
  cases = """
    case no swarm: pests=absent:50%,present:50%,locusts:0
    case swarm: pests=absent:50%,present:49%,locusts:1% pests=absent,present
    case maybe a swarm: pests=present,locusts
    """
  stdout = """
    Order (fewest new links): pests
    Size: 15 steps (4 inputs, 3 constants, 2 additions, 6 multiplications), 341 bytes

    Case no swarm: pests=absent:50%,present:50%,locusts:0
      yield=poor   40.0%  2/5
      yield=good   60.0%  3/5

    Case swarm: pests=absent:50%,present:49%,locusts:1% pests=absent,present
      impossible: the tables give these observations no chance

    Case maybe a swarm: pests=present,locusts
      yield=poor   70.0%  7/10
      yield=good   30.0%  3/10

    """
  with_tool(() => {
    write_file("farm", "{locusts}{cases}")
    expect run_command("compile farm") == CommandResult { stdout }
  })
}

test "a sample case's forecast with the wrong total refuses the network" with scenarios {
  with_tool(() => {
    write_file("farm", "{locusts}case short: pests=absent:66.6%,present:33.3%,locusts:0\n")
    expect run_command("compile farm")
      == complaint(1, "farm:8: the forecast of pests totals 999/1000, and not 1")
  })
}

test "the example's program is refused with two digits swapped" with scenarios {
  with_program(maize, () => {
    write_file("copy", bytes_of("phone").replace("r9 = 19\n", "r9 = 91\n"))
    expect run_command("run copy rainfall=low soil=sandy")
      == complaint(1, "copy: the program is damaged, since its checksum doesn't match")
  })
}

test "a factor whose name begins with a dash is observed after --" with scenarios {
  with_program(farm.replace("pests", "-pests"), () => {
    expect run_command("run phone -pests=present").exit_code == 2
    expect run_command("run phone -- -pests=present")
      == CommandResult { stdout: "yield=poor   70.0%  7/10\nyield=good   30.0%  3/10\n" }
  })
}

test "a file that isn't UTF-8 is refused, with its line" with scenarios {
  with_tool(() => {
    // An editor that saves in Windows-1252 writes a degree sign as this one byte.
    write_file("windows", concat([farm, "# over 30", [0xb0], "C"]))
    expect run_command("compile windows") == complaint(1, "windows:8: this line isn't UTF-8 text")
    write_file("both", concat(["\r", farm, [0xb0]]))
    expect run_command("compile both") == complaint(1, "both:8: this line isn't UTF-8 text")
    write_file("cut", "croprisk program 2\nfactor mbũ".bytes[..29])
    expect run_command("run cut") == complaint(1, "cut:2: this line isn't UTF-8 text")
  })
}

test "a lone carriage return can't hide an observation in a comment" with scenarios {
  with_tool(() => {
    write_file("farm", farm.replace("infested: ", "infested: # from the visit\r"))
    expect run_command("compile farm")
      == complaint(1, "farm:7: this line has a carriage return with no line feed after it")
  })
}

fn with_accents(scene: fn()) {
  with_program(farm.replace("pests", "mbũri").replace("good", "≥2t"), scene)
}

test "a program that's cut short at any byte is refused" with scenarios {
  with_accents(() => {
    whole = bytes_of("phone")
    for size in 0..whole.size {
      write_file("cut", whole[..size])
      expect run_command("run cut") is CommandResult { exit_code: 1, stdout: "", .. }
    }
  })
}

test "a program with a bit flipped in any byte is refused" with scenarios {
  with_accents(() => {
    whole = bytes_of("phone")
    for at, byte in whole {
      write_file("flipped", concat([whole[..at], [byte ^ 1], whole[at + 1..]]))
      expect run_command("run flipped") is CommandResult { exit_code: 1, stdout: "", .. }
    }
  })
}

test "a stray byte anywhere in either kind of file is blamed on its line" with scenarios {
  (command, path) = each(("compile", "network"), ("run", "phone"))
  with_accents(() => {
    whole = bytes_of(path)
    var line = 1
    for at, byte in whole {
      write_file("stray", concat([whole[..at], [0xff], whole[at..]]))
      expect run_command("{command} stray")
        == complaint(1, "stray:{line}: this line isn't UTF-8 text")
      if byte == '\n' { line += 1 }
    }
  })
}

test "a refused network leaves the earlier program alone" with scenarios {
  with_tool(() => {
    write_file("phone", "earlier")
    write_file("short", farm.replace("0.3", "0.29"))
    expect run_command("compile short -o phone").exit_code == 1
    expect read_file("phone") == "earlier"
  })
}

test "the program is never saved over its network" with scenarios {
  with_tool(() => {
    expect run_command("compile farm -o ./farm")
      == complaint(2, "--out would overwrite the network")
    expect read_file("farm") == farm
  })
}

// Starts with a program that has been saved, and a network that has been revised since.
fn with_revision(scene: fn()) {
  with_tool(() => {
    expect run_command("compile farm -o phone").exit_code == 0
    write_file("revised", farm.replace("3/4 1/4", "1/2 1/2"))
    scene()
  })
}

test "whatever fails, the saved program is the old one or the new one" with scenarios {
  with_revision(() => check_all_or_nothing("compile revised -o phone", reads: ["run phone"]))
}

test "a program can be run while it's being replaced" with scenarios {
  with_revision(() => check_concurrent("compile revised -o phone", "run phone"))
}

test "a missing file or a wrong command line exits with 2" with scenarios {
  with_tool(() => {
    expect run_command("compile x") == complaint(2, "\"x\": no such file or folder")
    expect run_command("compile").exit_code == 2
    expect run_command("--help").stdout.contains("usage")
  })
}

test "a reader that goes away ends the tool with 141" with scenarios {
  with_tool(() => {
    process = start_command("compile farm")
    process.close_output()
    expect process.wait_for_exit(1m) == 141
  })
}
