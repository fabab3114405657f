// Words such as soil=loam,clay and pests=few:20%,many:80%.
import server/scenarios { CommandResult, run_command, write_file }
import ../main { complaint, with_program, with_tool }
import ./samples { expect_maize, impossible, maize, usual_maize }

test "a list leaves the tables to decide among its states" with scenarios {
  expect_maize("rainfall=normal,low", [
    "yield=poor   34.8%  139/400",
    "yield=fair   31.5%  121027/384000",
    "yield=good   33.7%  129533/384000",
  ])
}

test "a list of every state changes nothing" with scenarios {
  expect_maize("soil=clay,sandy,loam", usual_maize)
}

test "two lists leave the states that they share" with scenarios {
  expect_maize("rainfall=low,normal rainfall=high,low soil=sandy", [
    "yield=poor   66.0%  33/50",
    "yield=fair   26.5%  2123/8000",
    "yield=good    7.5%  597/8000",
  ])
}

test "lists that share no state are impossible" with scenarios {
  expect_maize("soil=sandy,loam soil=clay", [impossible])
}

test "the factor that's asked about may have a list" with scenarios {
  expect_maize("yield=poor,fair", [
    "yield=poor   50.2%  30848/61503",
    "yield=fair   49.8%  30655/61503",
    "yield=good    0.0%  0",
  ])
}

test "a forecast for a factor with no causes is like rewriting its row" with scenarios {
  expect_maize("rainfall=high:1/10,low:60%,normal:0.30", [
    "yield=poor   42.7%  2563/6000",
    "yield=fair   30.5%  146213/480000",
    "yield=good   26.8%  128747/480000",
  ])
}

test "forecasting the usual chances changes nothing" with scenarios {
  expect_maize("pests=few:71%,many:29%", usual_maize)
}

test "a forecast alone leaves its factor with just those chances" with scenarios {
  expect_maize("yield=poor:1/2,fair:1/3,good:1/6", [
    "yield=poor   50.0%  1/2",
    "yield=fair   33.3%  1/3",
    "yield=good   16.7%  1/6",
  ])
}

test "an observation shifts a forecast's chances" with scenarios {
  expect_maize("leaves=chewed rainfall=low:60%,normal:30%,high:10%", [
    "yield=poor   59.8%  106211/177600",
    "yield=fair   27.4%  974041/3552000",
    "yield=good   12.8%  453739/3552000",
  ])
}

test "several forecasts and lists all hold at once" with scenarios {
  forecasts = "pests=few:20%,many:80% rainfall=low:45%,normal:35%,high:20%"
  expect_maize("{forecasts} rainfall=low,normal soil=loam,clay", [
    "yield=poor   54.9%  1707049/3108800",
    "yield=fair   30.1%  34943/116000",
    "yield=good   15.0%  2326393/15544000",
  ])
}

test "a state that's forecast at 0 is ruled out" with scenarios {
  expect_maize("rainfall=low:100%,normal:0,high:0 moisture=waterlogged", [impossible])
}

test "run refuses a forecast that leaves a state out, and a second forecast" with scenarios {
  with_program(maize, () => {
    expect run_command("run phone rainfall=low:60%,normal:40%")
      == complaint(2, "the forecast of rainfall leaves out: high")
    expect run_command("run phone pests=few:1/2,many:1/2 pests=few:1/2,many:1/2")
      == complaint(2, "pests already has a forecast")
  })
}

const locusts = """
  factor pests: absent present locusts
    3/4 1/4 0
  factor yield given pests: poor good
    absent: 10% 90%
    present: 0.7 0.3
    locusts: 1 0
  ask yield

  """

test "a state that usually has no chance may be listed, but only forecast at 0" with scenarios {
  cases = """
    case no swarm: pests=absent:50%,present:50%,locusts:0
    case swarm: pests=absent:50%,present:49%,locusts:1% pests=absent,present
    case maybe a swarm: pests=present,locusts
    """
  stdout = """
    Order (fewest new links): pests
    Size: 15 steps (4 inputs, 3 constants, 2 additions, 6 multiplications), 341 bytes

    Case no swarm: pests=absent:50%,present:50%,locusts:0
      yield=poor   40.0%  2/5
      yield=good   60.0%  3/5

    Case swarm: pests=absent:50%,present:49%,locusts:1% pests=absent,present
      impossible: the tables give these observations no chance

    Case maybe a swarm: pests=present,locusts
      yield=poor   70.0%  7/10
      yield=good   30.0%  3/10

    """
  with_tool(() => {
    write_file("farm", "{locusts}{cases}")
    expect run_command("compile farm") == CommandResult { stdout }
  })
}

test "a sample case's forecast with the wrong total refuses the network" with scenarios {
  with_tool(() => {
    write_file("farm", "{locusts}case short: pests=absent:66.6%,present:33.3%,locusts:0\n")
    expect run_command("compile farm")
      == complaint(1, "farm:8: the forecast of pests totals 999/1000, and not 1")
  })
}
