// Small random networks, and their answers by visiting every world. This uses none of the
// program's code, and meets it only as text.
import big { Integer }
import random { Rng }

// A state's chance is its share of the row's total, and `words` is how the file spells those.
data Shares { shares: List<i128>, total: i128, words: List<Text> }
data Variable { state_count: Size, causes: List<Int>, rows: Map<List<Int>, Shares> }
pub type Model { variables: List<Variable>, target: Int }
pub data Sighting { variable: Int, states: List<Int> }
pub type Forecast { variable: Int, row: Shares, order: List<Int> }

// With this many decimal places, a chance doesn't fit in a float or in 64 bits.
const max_places = 24

// Every row's total divides this.
const row_multiple: i128 = 2520 * 997 * power_of_ten(max_places)

fn power_of_ten(places: Int) -> i128 {
  var power = i128(1)
  for _ in 0..places { power *= 10 }
  power
}

pub fn Model.draw(edit rng: Rng) -> Model {
  var variables = List<Variable>()
  for at in 0..=rng.below(6) {
    var causes = List.filled_by(at, cause => Int(cause))
    rng.shuffle(edit causes)
    causes.truncate(rng.below(4))
    state_count = 1 + rng.below(3)
    var labels = combinations(causes.map(cause => variables[cause].state_count))
    rng.shuffle(edit labels)
    rows = Map.of(labels, label => (label, draw_row(edit rng, state_count)))
    variables.push(Variable { state_count, causes, rows })
  }

  Model { target: rng.below(variables.size), variables }
}

fn draw_row(edit rng: Rng, state_count: Size) -> Shares {
  if rng.below(3) == 0 {
    total = i128(if rng.below(4) == 0 { 997 * (1 + rng.below(10)) } else { 1 + rng.below(10) })
    shares = draw_shares(edit rng, state_count, total)
    return Shares { shares, total, words: shares.map(share => "{share}/{total}") }
  }

  places = rng.below(if rng.below(4) == 0 { max_places + 1 } else { 5 })
  total = power_of_ten(places)
  shares = draw_shares(edit rng, state_count, total)
  Shares { shares, total, words: shares.map(share => spell(edit rng, share, places)) }
}

// Many shares are zero, so that observations are often impossible.
fn draw_shares(edit rng: Rng, state_count: Size, total: i128) -> List<i128> {
  var shares = List<i128>(), left = total
  for _ in 1..state_count {
    wide = i128(rng.below(1 << 50)) * (1 << 50) + rng.below(1 << 50)
    share = if rng.below(4) == 0 { 0 } else { wide % (left + 1) }
    shares.push(share)
    left -= share
  }

  shares.push(left)
  rng.shuffle(edit shares)
  shares
}

// Writes share / 10^places as a decimal, a percentage or a fraction, so that one row may mix them.
fn spell(edit rng: Rng, share: i128, places: Int) -> Text {
  match rng.below(5) {
    0 | 1 => with_point(edit rng, share, places)
    2 | 3 => with_point(edit rng, share * 100, places) + "%"
    else => "{share}/{power_of_ten(places)}"
  }
}

// The zeros at either end may be left out, as in .5 and 25.
fn with_point(edit rng: Rng, number: i128, places: Int) -> Text {
  digits = "{number}".pad_start(places + 1, '0')
  whole = digits[..digits.size - places]
  var after = copy digits[whole.size..]
  if rng.below(2) == 0 {
    while after.ends_with("0") { _ = after.pop() }
  }

  if after.is_empty() { return whole }
  if whole == "0" and rng.below(4) == 0 { ".{after}" } else { "{whole}.{after}" }
}

// May name the target, or name one variable twice.
pub fn Model.draw_sightings(self, edit rng: Rng) -> List<Sighting> {
  List.filled_by(rng.below(@variables.size + 2), _ => {
    variable = rng.below(@variables.size)
    var states = shuffled(edit rng, @variables[variable].state_count)
    states.truncate(if rng.below(2) == 0 { 1 } else { 1 + rng.below(states.size) })
    Sighting { variable, states }
  })
}

// Up to three variables get a forecast, and the target may be one of them.
pub fn Model.draw_forecasts(self, edit rng: Rng) -> List<Forecast> {
  variables = shuffled(edit rng, @variables.size)
  variables.first_items(rng.below(4)).map(variable => {
    count = @variables[variable].state_count
    Forecast { variable, row: draw_row(edit rng, count), order: shuffled(edit rng, count) }
  })
}

// Words that say a variable wasn't observed. They may name the target, or one variable twice.
pub fn Model.draw_unknowns(self, edit rng: Rng) -> List<Text> {
  List.filled_by(1 + rng.below(@variables.size + 1), _ => "v{rng.below(@variables.size)}=unknown")
}

fn shuffled(edit rng: Rng, count: Size) -> List<Int> {
  var numbers = List.filled_by(count, number => Int(number))
  rng.shuffle(edit numbers)
  numbers
}

fn combinations(counts: [Size]) -> List<List<Int>> {
  [count, ..] = counts else return [[]]
  var all = List<List<Int>>()
  for rest in combinations(counts[1..]) {
    for state in 0..count {
      first: List<Int> = [state]
      all.push(first + rest)
    }
  }

  all
}

pub fn Sighting.word(self) -> Text { "v{@variable}={@states.map(state => "s{state}").join(",")}" }

pub fn Forecast.word(self) -> Text {
  "v{@variable}={@order.map(state => "s{state}:{@row.words[state]}").join(",")}"
}

pub fn Model.file(self) -> Text {
  var file = ""
  for at, variable in @variables {
    file += if variable.causes.is_empty() { "factor v{at}" } else { "factor v{at} given" }
    for cause in variable.causes { file += " v{cause}" }
    file += ":"
    for state in 0..variable.state_count { file += " s{state}" }
    for label, row in variable.rows {
      file += "\n  {label.map(state => "s{state}").join(" ")}: {row.words.join(" ")}"
    }

    file += "\n"
  }

  file + "ask v{@target}"
}

// Moves one chance by the least amount that its row can express, and returns the row's new total.
pub fn Model.nudge(edit self, edit rng: Rng) -> Text {
  edit variable = @variables[rng.below(@variables.size)]
  label = variable.rows.keys()[rng.below(variable.rows.size)]
  edit row = variable.rows[label]
  state = rng.below(variable.state_count)
  change = if row.shares[state] > 0 and rng.below(2) == 0 { -1 } else { 1 }
  share = row.shares[state] + change
  places = "{row.total}".size - 1
  is_decimal = row.total == power_of_ten(places)
  row.words[state] = if is_decimal { spell(edit rng, share, places) } else { "{share}/{row.total}" }
  lowest_terms(Integer.from_i128(row.total + change), Integer.from_i128(row.total))
}

fn Model.world_weight(self, world: [Int]) -> Integer {
  var weight = Integer.from_int(1)
  for at, variable in @variables {
    row = variable.rows[variable.causes.map(cause => world[cause])]
    weight = weight.mul(Integer.from_i128(row.shares[world[at]] * (row_multiple / row.total)))
  }

  weight
}

fn Model.worlds(self) -> List<List<Int>> {
  combinations(@variables.map(variable => variable.state_count))
}

// Each state's forecast chance over its usual chance, times a number that's the same for them all.
// It's none if a state that's forecast usually has no chance.
fn Model.multipliers(self, forecast: Forecast) -> List<Integer>? {
  var usual = List.filled(forecast.order.size, Integer.from_int(0))
  for world in @worlds() {
    state = world[forecast.variable]
    usual[state] = usual[state].add(@world_weight(world))
  }

  var multipliers = forecast.row.shares.map(share => Integer.from_i128(share))
  for state, divisor in usual {
    if forecast.row.shares[state] == 0 { continue }
    if divisor.is_zero() { return none }
    for other in 0..usual.size {
      if other != state { multipliers[other] = multipliers[other].mul(divisor) }
    }
  }

  multipliers
}

// The chance of each of the target's states, or none if what's given is impossible.
pub fn Model.chances(self, sightings: [Sighting], forecasts: [Forecast]) -> List<Text>? {
  var multipliers = Map<Int, List<Integer>>()
  for forecast in forecasts { multipliers[forecast.variable] = try @multipliers(forecast) }
  var total = Integer.from_int(0)
  var weights = List.filled(@variables[@target].state_count, total)
  for world in @worlds() {
    if sightings.all(sighting => sighting.states.has(world[sighting.variable])) {
      var weight = @world_weight(world)
      for variable, by_state in multipliers { weight = weight.mul(by_state[world[variable]]) }
      weights[world[@target]] = weights[world[@target]].add(weight)
      total = total.add(weight)
    }
  }

  if total.is_zero() { none } else { weights.map(weight => lowest_terms(weight, total)) }
}

// This has its own Euclid's algorithm, since the program uses the library's.
fn lowest_terms(part: Integer, whole: Integer) -> Text {
  var common = whole, rest = part
  while common.div_rem_floor(rest) is some(division) { (common, rest) = (rest, division.remainder) }
  (above, below) = (quotient(part, common), quotient(whole, common))
  if common == whole { "{above}" } else { "{above}/{below}" }
}

fn quotient(multiple: Integer, divisor: Integer) -> Integer {
  multiple.div_rem_floor(divisor)?.quotient else panic("a total isn't zero")
}
