import random
import ./evidence { Observation }
import ./model { Model }

const small = """
  factor rain: low high
    1/4 3/4
  factor soil: sand clay
    50% 50%
  factor yield given soil rain: poor good
    clay high: 0.4 0.6
    sand low: 0.9 0.1
    sand high: 0.2 0.8
    clay low: 0.7 0.3
  ask yield
  case dry year: rain=low soil=clay
  """

fn refusal_of(file: Str) -> Refusal? {
  _ = parse(file) catch refusal { return refusal }
  none
}

test "a row is found by its label, in whatever order the causes and rows are written" {
  NetworkFile { network, cases } = parse(small)
  expect network.factors.map(factor => factor.name) == ["rain", "soil", "yield"]
  expect network.target == 2 and network.tables[2].causes == [1, 0]
  expect network.tables[2].rows[[0, 1]].chances.map(chance => "{chance}") == ["1/5", "4/5"]
  seen: List<Observation> = [
    Observation { factor: 0, states: [0] },
    Observation { factor: 1, states: [1] },
  ]
  expect cases
    == [Case { name: "dry year", words: ["rain=low", "soil=clay"], evidence: Evidence { seen } }]
}

test "a state may be spelled like a keyword" {
  file = "factor a: ask factor\n 1 0\nfactor b given a: x\n ask : 1\n factor : 1\nask b"
  expect parse(file).network.tables[1].rows.size == 2
}

test "a mistake in a table is refused, with its line" {
  (from, to, line, message) = each(
    ("1/4 3/4", "1/4 2/4", 2, "this row of rain totals 3/4, and not 1"),
    ("0.7 0.3", "0.7 0.3001", 9, "this row of yield totals 10001/10000, and not 1"),
    ("0.7 0.3", "1.3 -0.3", 9, "`-0.3` isn't a chance, such as 0.25, 25% or 1/4"),
    ("0.7 0.3", "1", 9, "expected 2 chances, one for each state of yield"),
    ("0.7 0.3", "0.7 0.3 0", 9, "expected 2 chances, one for each state of yield"),
    ("clay low", "clay", 9, "expected 2 states before a colon, one for each cause of yield"),
    ("clay low", "low clay", 9, "soil has no state `low`, only: sand clay"),
    ("clay low", "sand low", 9, "yield already has a row for `sand low`"),
    ("sand high", "# sand high", 5, "yield needs an indented row for `sand high`"),
    ("clay high", "# clay high", 5, "yield needs an indented row for `clay high`"),
    ("  1/4", "1/4", 1, "rain needs an indented row"),
    ("3/4", "3/4\n  1 0", 3, "rain already has a row"),
  )
  expect refusal_of(small.replace(from, to)) == Refusal { line, message }
}

test "any other mistake is refused, with its line" {
  (from, to, line, message) = each(
    (
      "factor rain",
      "factor rain given yield",
      1,
      "the cause `yield` has to be declared above rain",
    ),
    ("factor rain", "factor rain given rain", 1, "the cause `rain` has to be declared above rain"),
    ("soil rain", "soil soil", 5, "the cause soil is listed twice"),
    ("given", "if", 5, "expected `factor NAME: STATES` or `factor NAME given CAUSES: STATES`"),
    (
      "rain: low",
      "rain low",
      1,
      "expected `factor NAME: STATES` or `factor NAME given CAUSES: STATES`",
    ),
    ("ask yield", "ask price", 10, "no factor called `price` has been declared"),
    ("ask yield", "ask yield\nask rain", 11, "a network can ask about only one factor"),
    ("ask yield", "query yield", 10, "expected factor, ask, case or an indented row"),
    ("case", " case", 11, "only the rows below a factor may be indented"),
    ("dry year:", "", 11, "expected `case NAME: FACTOR=STATE ...`"),
    ("dry year", "", 11, "expected `case NAME: FACTOR=STATE ...`"),
    ("dry year", "dry\u{1b}year", 11, "expected `case NAME: FACTOR=STATE ...`"),
    ("rain=low", "rain=none", 11, "rain has no state `none`, only: low high"),
    ("rain=low", "rain=low,low", 11, "the state low of rain is named twice in one word"),
    ("rain=low", "rain=low:1", 11, "the forecast of rain leaves out: high"),
    ("rain=low", "rain=low:1,high:0 rain=low:1,high:0", 11, "rain already has a forecast"),
  )
  expect refusal_of(small.replace(from, to)) == Refusal { line, message }
}

fn lone_return_on(line: Int) -> Refusal {
  Refusal { line, message: "this line has a carriage return with no line feed after it" }
}

test "a carriage return anywhere is refused with its line, unless a line feed follows" {
  file = "# maize\n\n{small} # from the visit".replace("\n", each("\n", "\r\n"))
  var line = 1
  for at in 0..=file.size {
    (before, after) = (file[..at], file[at..])
    ends_line = after.starts_with("\n") and not before.ends_with("\r")
    expect refusal_of("{before}\r{after}") == if ends_line { none } else { lone_return_on(line) }
    if after.starts_with("\n") { line += 1 }
  }
}

test "the first lone carriage return is reported ahead of any other mistake" {
  expect refusal_of("query yield\r\n\n# one\r two\n\r") == lone_return_on(3)
}

test "a form feed or another rare separator is part of a comment" {
  separator = each("\u{c}", "\u{b}", "\u{85}", "\u{2028}", "\u{2029}")
  expect parse("{small} # from the visit{separator}yield=poor") == parse(small)
}

test "a drawn network reads the same with CR LF" (seed: u64) {
  var rng = random.new(seed)
  file = Model.draw(edit rng).file() + "\n"
  expect parse(file.replace("\n", "\r\n")) == parse(file)
}

test "a network has to ask something" {
  expect refusal_of(each("", "factor a: b\n 1"))
    == Refusal { line: none, message: "there's no line `ask FACTOR`" }
}

test "a drawn row is refused if one chance is off in its last digit" (seed: u64) {
  var rng = random.new(seed)
  var model = Model.draw(edit rng)
  total = model.nudge(edit rng)
  expect refusal_of(model.file()) is some(refusal)
    and refusal.message.ends_with(" totals {total}, and not 1")
}

test "a drawn table is refused if any one of its rows is left out" (seed: u64) {
  var rng = random.new(seed)
  file = Model.draw(edit rng).file()
  var lines = file.lines()
  rows = List.filled_by(lines.size, at => Size(at)).filter(at => lines[at].starts_with(" "))
  label = lines.remove(rows[rng.below(rows.size)]).cut(':').0.trim()
  row = if label.is_empty() { "row" } else { "row for `{label}`" }
  expect refusal_of(lines.join("\n")) is some(refusal)
    and refusal.message.ends_with(" needs an indented {row}")
}
