import ./evidence { evidence_of }
import ./factors { parse_factor }

// Rain is low with weight 2, high with weight 6, and never a flood.
fn answer_for(words: Str) -> Text {
  program = Program {
    factors: [parse_factor([], "rain", "low high flood")],
    target: 0,
    steps: [
      :constant(Nat.zero()),
      :constant(Nat.from_u64(6)),
      :input(0, 0),
      :input(0, 1),
      :apply(:add, 2, 2),
      :apply(:multiply, 1, 3),
    ],
    outputs: [4, 5, 0],
  }

  match program.answer(evidence_of(program.factors, words)) {
    :impossible => "impossible"
    :chances(chances) => chances.map(chance => "{chance}").join(" ")
  }
}

test "every state of an unobserved factor counts" { expect answer_for("") == "1/4 3/4 0" }

test "an observation rules out the factor's other states" {
  expect answer_for(each("rain=high", "rain=high rain=high")) == "0 1 0"
}

test "observations that leave no weight are impossible" {
  expect answer_for(each("rain=flood", "rain=low rain=high")) == "impossible"
}

test "a list rules out the other states, and the tables decide among the rest" {
  expect answer_for(each("rain=high,low", "rain=flood,low,high")) == "1/4 3/4 0"
  expect answer_for("rain=low,flood") == "1 0 0"
}

test "two lists leave the states that they share" {
  expect answer_for("rain=low,high rain=flood,high") == "0 1 0"
  expect answer_for("rain=low,flood rain=flood,high") == "impossible"
}

test "a forecast replaces the usual chances, and may be narrowed" {
  expect answer_for("rain=high:1/3,flood:0,low:2/3") == "2/3 1/3 0"
  expect answer_for("rain=low:2/3,high:1/3,flood:0 rain=high,flood") == "0 1 0"
  expect answer_for("rain=low:1,high:0,flood:0 rain=high") == "impossible"
}

test "a forecast of a state that usually has no chance is impossible, whatever else is given" {
  expect answer_for("rain=low:50%,high:49%,flood:1% {each("", "rain=low,high", "rain=low")}")
    == "impossible"
}
