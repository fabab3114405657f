// Reads the file that an agronomist writes. README.md describes it.
part proofs/network_file

import ./evidence { Evidence, parse_evidence }
import ./factors { Factor, find_factor, have_distinct_names, parse_factor }
import ./lines { Line, Mistake, Refusal, check_line_ends, content_lines, cut_word }
import ./network { Network, are_whole, has_every_row, is_label }
import ./tables { Row, Table, parse_chance }

pub data Case { name: Text, words: List<Text>, evidence: Evidence }

pub type NetworkFile { pub readonly network: Network, pub readonly cases: List<Case> }
  claim are_about(@cases, @network.factors)

pub spec fn are_about(cases: [Case], factors: [Factor]) -> Bool {
  every case in cases { case.evidence.is_about(factors) }
}

// What has been read so far.
type Draft {
  factors: List<Factor> = [],
  tables: List<Table> = [],
  target: Size? = none,
  cases: List<Case> = [],
}
  claim are_whole(@tables, @factors) and have_distinct_names(@factors)
  claim if @target is some(target) { target < @factors.size }
  claim are_about(@cases, @factors)

pub fn parse(file: Str) -> NetworkFile {
  claim never panics except ["deep recursion", fraction.exact_quotient]

  // No carriage return starts a line for an editor without also starting one here.
  claim if succeeds {
    every at, byte in file.bytes { byte != '\r' or file.bytes.get(at + 1) == '\n' }
  }

  check_line_ends(file)
  all_lines = content_lines(file)
  var draft = Draft {}, rest = all_lines[..]
  while rest is [line, ..] {
    rest = rest[1..]
    if line.is_indented {
      fail line.refusal("only the rows below a factor may be indented")
    }

    (keyword, text) = cut_word(line.text)
    match keyword {
      "factor" => {
        row_count = rest.find_where(below => not below.is_indented) else rest.size
        draft.add_factor(Line { ..line, text }, rest[..row_count])
        rest = rest[row_count..]
      }
      "ask" => line.blame(() => draft.ask(text))
      "case" => line.blame(() => draft.add_case(text))
      else => fail line.refusal("expected factor, ask, case or an indented row")
    }
  }

  target = draft.target else fail Refusal { line: none, message: "there's no line `ask FACTOR`" }
  NetworkFile { network: Network(draft.factors, draft.tables, target), cases: draft.cases }
}

fn Draft.add_factor(edit self, heading: Line, row_lines: [Line]) {
  (factor, causes) = heading.blame(() => @parse_heading(heading.text))
  var rows = Map<List<Size>, Row>()
  for line in row_lines {
    invariant every _, row in rows { row.chances.size == factor.states.size }

    (given, row) = line.blame(() => @parse_row(line.text, factor, causes))
    if rows.put(given, row) is not none {
      fail line.refusal("{factor.name} already has a {@row_name(causes, given)}")
    }
  }

  if @missing_row(causes, rows) is some(given) {
    fail heading.refusal("{factor.name} needs an indented {@row_name(causes, given)}")
  }

  own = Table.of(causes, rows)
  @factors.push(factor)
  @tables.push(own)
}

// Reads a heading such as "pests given rainfall: few many", and returns its factor and causes.
fn Draft.parse_heading(self, text: Str) -> (Factor, List<Size>) {
  claim if succeeds {
    every earlier in @factors { earlier.name != result.0.name }
  }

  claim if succeeds {
    every cause in result.1 { cause < @factors.size }
  }

  usage = Mistake {
    message: "expected `factor NAME: STATES` or `factor NAME given CAUSES: STATES`",
  }

  (before_colon, some(states)) = text.cut(':') else fail usage
  words = before_colon.words().list()
  cause_names = match words {
    [_] => words[1..]
    [_, "given", _, ..] => words[2..]
    else => fail usage
  }

  var causes = Set<Size>()
  for name in cause_names {
    cause = find_factor(@factors, name) catch _ {
      fail Mistake { message: "the cause `{name}` has to be declared above {words[0]}" }
    }

    if not causes.add(cause) { fail Mistake { message: "the cause {name} is listed twice" } }
  }

  (parse_factor(@factors, words[0], states), causes.into_list())
}

// Reads a row such as "low sandy: 0.6 0.4", and returns its causes' states and its chances.
fn Draft.parse_row(self, text: Str, factor: Factor, causes: [Size]) -> (List<Size>, Row) {
  proved require every cause in causes { cause < @factors.size }
  claim if succeeds {
    is_label(result.0, causes, @factors) and result.1.chances.size == factor.states.size
  }

  (label, numbers) = if text.cut(':') is (left, some(right)) { (left, right) } else { ("", text) }
  states = label.words().list()
  if states.size != causes.size {
    expected = causes.size.with_noun("state", "states")
    fail Mistake {
      message: "expected {expected} before a colon, one for each cause of {factor.name}",
    }
  }

  var given = List<Size>()
  for at, cause in causes { given.push(@factors[cause].find_state(states[at])) }
  (given, parse_chances(numbers, factor))
}

fn parse_chances(numbers: Str, factor: Factor) -> Row {
  // A row has a chance for each word, which is exactly what that word says.
  claim if succeeds {
    result.chances.size == numbers.word_list().size
      and every at, chance in result.chances { chance.is_written_as(numbers.word_list()[at]) }
  }

  chances = numbers.words().map(word => parse_chance(word))
  if chances.size != factor.states.size {
    expected = factor.states.size.with_noun("chance", "chances")
    fail Mistake { message: "expected {expected}, one for each state of {factor.name}" }
  }

  Row.of(chances) catch wrong {
    fail Mistake { message: "this row of {factor.name} totals {wrong.total}, and not 1" }
  }
}

// Counts through the combinations of the causes' states, and returns the first that has no row.
fn Draft.missing_row(self, causes: [Size], rows: Map<List<Size>, Row>) -> List<Size>? {
  proved require every cause in causes { cause < @factors.size }
  claim if result is some(label) {
    is_label(label, causes, @factors) and not rows.has(label)
  } else {
    has_every_row(rows, causes, @factors)
  }

  var given = List<Size>.filled(causes.size, 0)
  while rows.has(given) {
    invariant every label: List<Size> {
      if is_label(label, causes, @factors) and comes_before(label, given) { rows.has(label) }
    }

    if not @advance(edit given, causes) { return none }
  }

  given
}

// Moves to the next combination, as an odometer does. Returns false if that was the last.
fn Draft.advance(self, edit given: [Size], causes: [Size]) -> Bool {
  proved require is_label(given, causes, @factors)
  claim is_label(given, causes, @factors)

  // No combination is skipped.
  claim every label: List<Size> {
    if is_label(label, causes, @factors) and (not result or comes_before(label, given)) {
      label == old given or comes_before(label, old given)
    }
  }

  for at, cause in reverse causes {
    invariant given.size == causes.size and given[..at] == (old given)[..at]
    invariant every later in at..causes.size {
      given[later] == 0 and (old given)[later] + 1 == @factors[causes[later]].states.size
    }

    given[at] += 1
    if given[at] < @factors[cause].states.size {
      prove every label: List<Size> {
        if is_label(label, causes, @factors) and comes_before(label, given) {
          label == old given or comes_before(label, old given)
        }
      } by {
        first_difference(label, old given)
      }

      return true
    }

    given[at] = 0
  }

  prove every label: List<Size> {
    if is_label(label, causes, @factors) { label == old given or comes_before(label, old given) }
  }

  false
}

fn Draft.row_name(self, causes: [Size], given: [Size]) -> Text {
  if causes.is_empty() { return "row" }
  states = List.filled_by(causes.size, at => @factors[causes[at]].states[given[at]])
  "row for `{states.join(" ")}`"
}

fn Draft.ask(edit self, name: Str) {
  if @target is not none {
    fail Mistake { message: "a network can ask about only one factor" }
  }

  @target = find_factor(@factors, name)
}

fn Draft.add_case(edit self, text: Str) {
  usage = Mistake { message: "expected `case NAME: FACTOR=STATE ...`" }
  (name, some(rest)) = text.cut(':') else fail usage
  if name.is_blank() or name.trim().chars.any(c => c.is_unsafe_to_print()) { fail usage }
  words = rest.words().map(word => Text(word))
  evidence = parse_evidence(@factors, words)
  @cases.push(Case { name: name.trim(), words, evidence })
}
