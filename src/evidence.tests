import ./factors { parse_factor }

// Reads words with spaces between them. Other modules' tests use this too.
pub fn evidence_of(factors: [Factor], words: Str) -> Evidence {
  parse_evidence(factors, words.words().map(word => Text(word)))
}

fn field() -> List<Factor> {
  [parse_factor([], "rain", "low normal high"), parse_factor([], "soil", "clay sand")]
}

fn read(words: Str) -> Evidence { evidence_of(field(), words) }

fn mistake_in(words: Str) -> Text? {
  _ = read(words) catch mistake { return mistake.message }
  none
}

test "an observation names a factor and one or more of its states, in any order" {
  expect read("soil=sand") == Evidence { seen: [Observation { factor: 1, states: [1] }] }
  expect read("rain=high,low") == Evidence { seen: [Observation { factor: 0, states: [2, 0] }] }
}

test "a misspelled observation is refused, and isn't taken as unobserved" {
  (word, message) = each(
    ("rian=low", "no factor called `rian` has been declared"),
    ("rain=Low", "rain has no state `Low`, only: low normal high"),
    ("rain=", "rain has no state ``, only: low normal high"),
    ("rain", "expected FACTOR=STATE, but found `rain`"),
  )
  expect mistake_in(word) == message
}

test "a list is refused if a state is undeclared, empty or named twice" {
  (word, message) = each(
    ("rain=low,clay", "rain has no state `clay`, only: low normal high"),
    ("rain=low,", "rain has no state ``, only: low normal high"),
    ("rain=,low", "rain has no state ``, only: low normal high"),
    ("rain=low,,high", "rain has no state ``, only: low normal high"),
    ("rain=low,high,low", "the state low of rain is named twice in one word"),
  )
  expect mistake_in(word) == message
}

test "a forecast's chances are written as in a table, with its states in any order" {
  evidence = read("soil=clay:0,sand:1 rain=high:1/10,low:60%,normal:.30")
  expect evidence.seen.is_empty()
  expect evidence.forecasts[0].chances.map(chance => "{chance}") == ["3/5", "3/10", "1/10"]
  expect evidence.forecasts[1].chances.map(chance => "{chance}") == ["0", "1"]
}

test "a forecast needs each state once, with a chance, and has to total one" {
  (word, message) = each(
    ("soil=clay:1,loam:0", "soil has no state `loam`, only: clay sand"),
    ("soil=clay:1,:0", "soil has no state ``, only: clay sand"),
    ("soil=clay:1,sand:0,", "soil has no state ``, only: clay sand"),
    ("soil=clay:1,sand:0,clay:1", "the state clay of soil is named twice in one word"),
    ("soil=clay:1,sand", "`sand` needs a chance, as other states in its word have one"),
    ("soil=clay,sand:1", "`clay` needs a chance, as other states in its word have one"),
    ("soil=clay:1,sand:", "`` isn't a chance, such as 0.25, 25% or 1/4"),
    ("soil=clay:1,sand:0:0", "`0:0` isn't a chance, such as 0.25, 25% or 1/4"),
    ("soil=clay:1,sand:0/0", "`0/0` isn't a chance, such as 0.25, 25% or 1/4"),
    ("soil=clay:1.5,sand:-0.5", "`-0.5` isn't a chance, such as 0.25, 25% or 1/4"),
    ("rain=low:60%,normal:40%", "the forecast of rain leaves out: high"),
    ("rain=normal:1/2", "the forecast of rain leaves out: low high"),
    ("soil=clay:66.6%,sand:33.3%", "the forecast of soil totals 999/1000, and not 1"),
    ("soil=clay:60,sand:40", "the forecast of soil totals 100, and not 1"),
    ("soil=clay:0,sand:0", "the forecast of soil totals 0, and not 1"),
  )
  expect mistake_in(word) == message
}

test "a factor can't have a second forecast, even the same one" {
  second = each("soil=clay:1/2,sand:1/2", "soil=sand:1,clay:0")
  expect mistake_in("soil=clay:1/2,sand:1/2 rain=low {second}") == "soil already has a forecast"
}

test "an unknown factor adds nothing to the other words, and takes nothing away" {
  others = each("", "rain=low", "rain=low,high soil=clay", "rain=low:1/2,normal:1/2,high:0")
  unknown = each("rain=unknown", "soil=unknown", "rain=unknown soil=unknown rain=unknown")
  expect read("{unknown} {others}") == read(others)
  expect read("{others} {unknown}") == read(others)
}

test "unknown needs a factor that exists, is spelled just so, and stands alone" {
  (word, message) = each(
    ("rian=unknown", "no factor called `rian` has been declared"),
    ("=unknown", "no factor called `` has been declared"),
    ("unknown", "expected FACTOR=STATE, but found `unknown`"),
    ("soil=Unknown", "soil has no state `Unknown`, only: clay sand"),
    ("soil=unknow", "soil has no state `unknow`, only: clay sand"),
    ("soil=unknowns", "soil has no state `unknowns`, only: clay sand"),
    ("soil=clay=unknown", "soil has no state `clay=unknown`, only: clay sand"),
    ("soil=unknown,", "soil has no state `unknown`, only: clay sand"),
    ("soil=clay,unknown", "soil has no state `unknown`, only: clay sand"),
    ("soil=unknown,unknown", "soil has no state `unknown`, only: clay sand"),
    ("soil=unknown:1", "soil has no state `unknown`, only: clay sand"),
    ("soil=clay:1,sand:0,unknown:0", "soil has no state `unknown`, only: clay sand"),
  )
  expect mistake_in(word) == message
}

test "an unknown factor hides no mistake in a later word" {
  expect mistake_in("soil=unknown soil=loam") == "soil has no state `loam`, only: clay sand"
  expect mistake_in("soil=clay:1,sand:0 soil=unknown soil=clay:1,sand:0")
    == "soil already has a forecast"
}

test "a state that's called unknown is observed like any other" {
  factors = field() + [parse_factor([], "seed", "local unknown")]
  expect parse_evidence(factors, ["soil=unknown", "seed=unknown", "seed=unknown,local"])
    == Evidence {
      seen: [Observation { factor: 2, states: [1] }, Observation { factor: 2, states: [1, 0] }],
    }
}
