import random
import tasks
import ./evidence { evidence_of }
import ./model { Model }
import ./network_file
import ./two_state { Chances, draw_file, draw_some }

fn other_factors(network: Network) -> List<Size> {
  List
    .filled_by(network.factors.size, factor => Size(factor))
    .filter(factor => factor != network.target)
}

fn compile_file(file: Str) -> Program {
  network = network_file.parse(file).network
  compile(network, other_factors(network))
}

fn chances(program: Program, words: Str) -> List<Text>? {
  evidence = evidence_of(program.factors, words)
  :chances(fractions) = program.answer(evidence) else return none
  fractions.map(fraction => "{fraction}")
}

test "in any order, the answers are those found by visiting every world" (seed: u64) {
  var rng = random.new(seed)
  model = Model.draw(edit rng)
  network = network_file.parse(model.file()).network
  var order = other_factors(network)
  rng.shuffle(edit order)
  program = compile(network, order)
  for _ in 0..8 {
    sightings = model.draw_sightings(edit rng)
    words = sightings.map(sighting => sighting.word())
    expect chances(program, words.join(" ")) == model.chances(sightings, [])

    forecasts = model.draw_forecasts(edit rng)
    some_sightings = sightings.first_items(rng.below(3))
    var mixed = forecasts.map(forecast => forecast.word()) + words[..some_sightings.size]
    rng.shuffle(edit mixed)
    expected = model.chances(some_sightings, forecasts)
    expect chances(program, mixed.join(" ")) == expected

    for word in model.draw_unknowns(edit rng) { mixed.insert(rng.below(mixed.size + 1), word) }
    expect chances(program, mixed.join(" ")) == expected
  }
}

const armyworm = """
  factor pests: absent present
    3/4 1/4
  factor leaves given pests: whole chewed
    absent: 1 0
    present: 1/5 4/5
  factor yield given pests: poor good
    absent: 0.1 0.9
    present: 0.7 0.3
  factor snow: no yes
    1 0
  ask yield
  """

test "unobserved pests are summed over, and not assumed absent" {
  program = compile_file(armyworm)
  expect chances(program, "pests=absent") == ["1/10", "9/10"]
  expect chances(program, "") == ["1/4", "3/4"]                  // 3/4 * 0.1 + 1/4 * 0.7
  expect chances(program, "leaves=whole") == ["11/80", "69/80"]  // 15/16 * 0.1 + 1/16 * 0.7
}

test "observations are impossible even where they have no bearing on the target" {
  expect chances(compile_file(armyworm), each("pests=absent leaves=chewed", "snow=yes")) is none
}

test "an observation that's too unlikely for a float is still possible" {
  rare_snow = "no yes\n  0.{"9".repeat(400)} 0.{"0".repeat(399)}1"
  program = compile_file(armyworm.replace("no yes\n  1 0", rare_snow))
  expect chances(program, "snow=yes") == ["1/4", "3/4"]
}

// Fails if that takes much more memory than this.
fn chances_within(megabytes: Size, program: Program, words: [Text]) -> List<Text>? {
  limits = tasks.Limits { memory: megabytes << 20 }
  tasks.isolated(limits: limits, () => chances(program, words.join(" ")))
}

// The rows have different denominators, so each day makes the numbers a good deal longer.
fn daily_file(day_count: Size) -> Text {
  states = List.filled_by(10, state => "s{state}").join(" ")
  var file = "factor d0: {states}\n {" 1/10".repeat(10)}\n"
  for day in 1..day_count {
    file += "factor d{day} given d{day - 1}: {states}\n"
    for k in 0..10 {
      row = List.filled_by(10, state => "{if state == k { 200 + k } else { 100 }}/{1100 + k}")
      file += "  s{k}: {row.join(" ")}\n"
    }
  }

  file + "ask d{day_count - 1}"
}

test "two months of days, with a forecast each fortnight, are answered in little memory" {
  program = compile_file(daily_file(60))
  even = List.filled_by(10, state => "s{state}:10%").join(",")
  expect chances_within(4, program, [7, 21, 35, 49].map(day => "d{day}={even}")) is not none
}

// Each factor is caused by one or two of the three before it, and its chances have 18 digits.
fn long_file(edit rng: random.Rng, count: Size) -> Text {
  draw_file(
    edit rng,
    count,
    Chances { least: 1, most: 1 << 58, total: 1 << 59 },
    (edit own, at) => {
      draw_some(edit own, List.filled_by(min(at, 3), lag => at - 1 - lag), fewest: 1, most: 2)
    },
  )
}

test "any long, narrow network is answered in little memory, whatever is known" (seed: u64) {
  var rng = random.new(seed)
  program = compile_file(long_file(edit rng, 200))
  words = List.filled_by(rng.below(4), third => {
    "f{66 * third + rng.below(66)}={["0", "1,0", "0:1/3,1:2/3"][rng.below(3)]}"
  })

  expect chances_within(1, program, words) is not none
}
