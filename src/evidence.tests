import ./factors { parse_factor }

fn field() -> List<Factor> {
  [parse_factor([], "rain", "low normal high"), parse_factor([], "soil", "clay sand")]
}

fn mistake_in(word: Str) -> Text? {
  _ = parse_observation(field(), word) catch mistake { return mistake.message }
  none
}

test "an observation names a factor and one or more of its states, in any order" {
  expect parse_observation(field(), "soil=sand") == Observation { factor: 1, states: [1] }
  expect parse_observation(field(), "rain=high,low") == Observation { factor: 0, states: [2, 0] }
}

test "a misspelled observation is refused, and isn't taken as unobserved" {
  (word, message) = each(
    ("rian=low", "no factor called `rian` has been declared"),
    ("rain=Low", "rain has no state `Low`, only: low normal high"),
    ("rain=", "rain has no state ``, only: low normal high"),
    ("rain", "expected FACTOR=STATE, but found `rain`"),
  )
  expect mistake_in(word) == message
}

test "a list is refused if a state is unknown, empty or named twice" {
  (word, message) = each(
    ("rain=low,clay", "rain has no state `clay`, only: low normal high"),
    ("rain=low,", "rain has no state ``, only: low normal high"),
    ("rain=,low", "rain has no state ``, only: low normal high"),
    ("rain=low,,high", "rain has no state ``, only: low normal high"),
    ("rain=low,high,low", "the state low of rain is named twice in one word"),
  )
  expect mistake_in(word) == message
}
