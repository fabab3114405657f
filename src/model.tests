// Small random networks, and their answers by visiting every world. This uses none of the
// program's code, and meets it only as text.
import random { Rng }

// A row holds whole shares, and a state's chance is its share of the row's total.
data Variable { state_count: Size, causes: List<Int>, rows: Map<List<Int>, List<Int>> }
pub type Model { variables: List<Variable>, target: Int }
pub data Sighting { variable: Int, state: Int }

// Every row's total divides this, since none is above 10.
const row_multiple = 2520

pub fn Model.draw(edit rng: Rng) -> Model {
  var variables = List<Variable>()
  for at in 0..=rng.below(6) {
    var causes = List.filled_by(at, cause => Int(cause))
    rng.shuffle(edit causes)
    causes.truncate(rng.below(4))
    state_count = 1 + rng.below(3)
    var labels = combinations(causes.map(cause => variables[cause].state_count))
    rng.shuffle(edit labels)
    rows = Map.of(labels, label => (label, draw_row(edit rng, state_count)))
    variables.push(Variable { state_count, causes, rows })
  }

  Model { target: rng.below(variables.size), variables }
}

// Many shares are zero, so that observations are often impossible.
fn draw_row(edit rng: Rng, state_count: Size) -> List<Int> {
  var shares = List.filled_by(state_count, _ => Int(rng.below(4)))
  shares[rng.below(state_count)] += 1
  shares
}

// May name the target, or name one variable twice.
pub fn Model.draw_sightings(self, edit rng: Rng) -> List<Sighting> {
  List.filled_by(rng.below(@variables.size + 2), _ => {
    variable = rng.below(@variables.size)
    Sighting { variable, state: rng.below(@variables[variable].state_count) }
  })
}

fn combinations(counts: [Size]) -> List<List<Int>> {
  [count, ..] = counts else return [[]]
  var all = List<List<Int>>()
  for rest in combinations(counts[1..]) {
    for state in 0..count {
      first: List<Int> = [state]
      all.push(first + rest)
    }
  }

  all
}

pub fn Sighting.word(self) -> Text { "v{@variable}=s{@state}" }

pub fn Model.file(self) -> Text {
  var file = ""
  for at, variable in @variables {
    file += if variable.causes.is_empty() { "factor v{at}" } else { "factor v{at} given" }
    for cause in variable.causes { file += " v{cause}" }
    file += ":"
    for state in 0..variable.state_count { file += " s{state}" }
    for label, shares in variable.rows {
      file += "\n  {label.map(state => "s{state}").join(" ")}:"
      for share in shares { file += " {share}/{shares.sum()}" }
    }

    file += "\n"
  }

  file + "ask v{@target}"
}

fn Model.world_weight(self, world: [Int]) -> i128 {
  var weight = i128(1)
  for at, variable in @variables {
    shares = variable.rows[variable.causes.map(cause => world[cause])]
    weight *= shares[world[at]] * (row_multiple / shares.sum())
  }

  weight
}

// The chance of each of the target's states, or none if the sightings are impossible.
pub fn Model.chances(self, sightings: [Sighting]) -> List<Text>? {
  var weights = List.filled(@variables[@target].state_count, i128(0)), total = i128(0)
  for world in combinations(@variables.map(variable => variable.state_count)) {
    if sightings.all(sighting => world[sighting.variable] == sighting.state) {
      weight = @world_weight(world)
      weights[world[@target]] += weight
      total += weight
    }
  }

  if total == 0 { none } else { weights.map(weight => lowest_terms(weight, total)) }
}

fn lowest_terms(part: i128, whole: i128) -> Text {
  var common = whole, rest = part
  while rest != 0 { (common, rest) = (rest, common % rest) }
  if common == whole { "{part / whole}" } else { "{part / common}/{whole / common}" }
}
