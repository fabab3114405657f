// The word FACTOR=unknown, and the warning about a state with that name.
import random
import server/scenarios { CommandResult, run_command, write_file }
import ../main { complaint, with_program, with_tool }
import ./samples { expect_maize, farm, farm_report, impossible, maize, usual_maize }

test "a factor that's unknown is answered as if its word were left out" with scenarios {
  expect_maize("rainfall=low soil=sandy pests=unknown", [
    "yield=poor   66.0%  33/50",
    "yield=fair   26.5%  2123/8000",
    "yield=good    7.5%  597/8000",
  ])
}

test "a blank form has the usual chances, and its words in its heading" with scenarios {
  expect_maize(
    "rainfall=unknown soil=unknown moisture=unknown pests=unknown leaves=unknown yield=unknown",
    usual_maize,
  )
}

test "a form may have some factors observed, and the rest unknown" with scenarios {
  expect_maize(
    "rainfall=normal soil=unknown moisture=unknown pests=unknown leaves=chewed yield=unknown",
    [
      "yield=poor   36.2%  208/575",
      "yield=fair   37.4%  20633/55200",
      "yield=good   26.4%  14599/55200",
    ],
  )
}

test "unknown leaves an observation standing, in either order" with scenarios {
  expect_maize(each("pests=many pests=unknown", "pests=unknown pests=unknown pests=many"), [
    "yield=poor   58.0%  3363/5800",
    "yield=fair   31.2%  43369/139200",
    "yield=good   10.9%  15119/139200",
  ])
}

test "unknown leaves a list standing" with scenarios {
  expect_maize("rainfall=low,normal rainfall=unknown soil=unknown", [
    "yield=poor   34.8%  139/400",
    "yield=fair   31.5%  121027/384000",
    "yield=good   33.7%  129533/384000",
  ])
}

test "unknown leaves a forecast standing" with scenarios {
  forecast = "rainfall=low:60%,normal:30%,high:10%"
  expect_maize("rainfall=unknown {forecast} leaves=chewed rainfall=unknown", [
    "yield=poor   59.8%  106211/177600",
    "yield=fair   27.4%  974041/3552000",
    "yield=good   12.8%  453739/3552000",
  ])
}

test "unknown leaves impossible observations impossible" with scenarios {
  expect_maize("rainfall=low moisture=waterlogged moisture=unknown", [impossible])
}

test "run refuses an unknown that's misspelled, or isn't alone" with scenarios {
  (words, message) = each(
    ("rainfall=low pest=unknown", "no factor called `pest` has been declared"),
    ("pests=Unknown", "pests has no state `Unknown`, only: few many"),
    ("pests=", "pests has no state ``, only: few many"),
    ("pests=few,unknown", "pests has no state `unknown`, only: few many"),
    ("pests=few:1/2,many:1/4,unknown:1/4", "pests has no state `unknown`, only: few many"),
  )
  with_program(maize, () => {
    expect run_command("run phone {words}") == complaint(2, message)
  })
}

test "a sample case's misspelled factor refuses the network, even if it's unknown" with scenarios {
  network = """
    factor pests: few many
      3/4 1/4
    ask pests
    case not checked: pests=unknown
    case misspelled: pest=unknown
    """
  with_tool(() => {
    write_file("farm", network)
    expect run_command("compile farm")
      == complaint(1, "farm:5: no factor called `pest` has been declared")
  })
}

const observed = "was observed in its state `unknown`, and not that it wasn't observed"
const unobserved = "wasn't observed, and not that it has this state"

fn warning(factor: Str, state: Str, meaning: Str) -> Text {
  "croprisk: warning: {factor} has a state called `{state}`, and `{factor}=unknown` will mean "
    + "that {factor} {meaning}, so consider renaming the state\n"
}

test "a state that's called unknown is still observed, in a case and by run" with scenarios {
  with_tool(() => {
    write_file("farm", farm.replace("present", "unknown"))
    expect run_command("compile farm -o phone") == CommandResult {
      stdout: farm_report.replace("present", "unknown"),
      stderr: warning("pests", "unknown", observed),
    }

    expect run_command("run phone pests=unknown yield=unknown")
      == CommandResult { stdout: "yield=poor   70.0%  7/10\nyield=good   30.0%  3/10\n" }
  })
}

const varieties = """
  factor variety: local hybrid unknown
    1/2 1/4 1/4
  factor yield given variety: poor good
    local:   0.4 0.6
    hybrid:  0.3 0.7
    unknown: 0.7 0.3
  ask yield

  """

test "compile warns of a state called unknown, and reports as usual" with scenarios {
  (state, meaning, poor, good) = each(
    ("unknown", observed, "70.0%  7/10", "30.0%  3/10"),
    ("Unknown", unobserved, "45.0%  9/20", "55.0%  11/20"),
  )
  stdout = """
    Order (fewest new links): variety
    Size: 23 steps (5 inputs, 5 constants, 4 additions, 9 multiplications), 466 bytes

    Case ticked: variety=unknown
      yield=poor   {poor}
      yield=good   {good}

    """
  with_tool(() => {
    write_file("farm", varieties.replace("unknown", state) + "case ticked: variety=unknown\n")
    expect run_command("compile farm")
      == CommandResult { stdout, stderr: warning("variety", state, meaning) }
  })
}

fn draw_spelling(edit rng: random.Rng) -> Text {
  if rng.below(3) == 0 { return "unknown" }
  List.filled_by(7, at => ["unknown", "UNKNOWN"][rng.below(2)][at..at + 1]).join("")
}

test "each spelling of unknown gets a warning, and nothing else does" (seed: u64) with scenarios {
  var rng = random.new(seed), network = "", warnings = ""
  for factor in ["soil", "unknown", "mbũri", `"a\b"`] {
    spellings = Set.of(List.filled_by(rng.below(4), _ => draw_spelling(edit rng)))
    var states = spellings.keys() + ["unknown_variety", "not-Unknown", "unknow"]
    rng.shuffle(edit states)
    network += "factor {factor}: {states.join(" ")}\n  1{" 0".repeat(states.size - 1)}\n"
    meaning = if spellings.has("unknown") { observed } else { unobserved }
    for state in states {
      if spellings.has(state) { warnings += warning(factor, state, meaning) }
    }
  }

  with_tool(() => {
    write_file("farm", network + "ask soil")
    compiled = run_command("compile farm -o phone")
    expect compiled.exit_code == 0 and compiled.stderr == warnings
    expect run_command("run phone") is CommandResult { exit_code: 0, stderr: "", .. }
  })
}

test "a refused network gets no warning" with scenarios {
  with_tool(() => {
    write_file("farm", varieties + "case late: yield=fair\n")
    expect run_command("compile farm")
      == complaint(1, "farm:8: yield has no state `fair`, only: poor good")
  })
}
