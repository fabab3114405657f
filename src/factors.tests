fn field() -> List<Factor> {
  [parse_factor([], "rain", "low high"), parse_factor([], "soil", " clay  loam sand ")]
}

fn mistake_in(parse: fn() fails Mistake) -> Text? {
  parse() catch mistake { return mistake.message }
  none
}

test "an outcome names a factor and one of its states" {
  outcome = parse_outcome(field(), "soil=sand")
  expect outcome == Outcome { factor: 1, state: 2 }
  expect outcome.text(field()) == "soil=sand"
}

test "a misspelled outcome is refused" {
  (word, message) = each(
    ("rian=low", "no factor called `rian` has been declared"),
    ("rain=Low", "rain has no state `Low`, only: low high"),
    ("rain=", "rain has no state ``, only: low high"),
    ("rain=low,high", "rain has no state `low,high`, only: low high"),
    ("rain", "expected FACTOR=STATE, but found `rain`"),
  )
  expect mistake_in(() => _ = parse_outcome(field(), word)) == message
}

test "a name may have any letters or signs that don't separate names" {
  expect parse_factor([], "ng'ombe", "<300mm -5°C mbũri").states == ["<300mm", "-5°C", "mbũri"]
}

test "a factor needs a new name and distinct states" {
  (name, states, message) = each(
    ("rain", "a b", "there's already a factor called rain"),
    ("pests", "few few", "pests has two states called few"),
    ("pests", " ", "pests has no states"),
    ("pests", "few, many", "`few,` can't be a name, since it has : = , or a control character"),
    ("a=b", "few many", "`a=b` can't be a name, since it has : = , or a control character"),
  )
  expect mistake_in(() => _ = parse_factor(field(), name, states)) == message
}

test "a name that would break a saved program's lines, or a terminal, is refused" {
  name = "a{each(":", "=", ",", "#", " ", "\n", "\u{b}", "\u{7f}", "\u{85}", "\u{2028}")}b"
  expect parse_factor([], name, "few many") fails Mistake { .. }
}
