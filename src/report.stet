// What the command prints for people to read.
import ./evidence { means_unobserved, unknown }
import ./factors { Factor, Outcome }
import ./network_file { Case, are_about }
import ./order { Plan }
import ./program { Answer, Program }

// Tables of this many entries make a program of tens of megabytes.
const many_entries = 1_000_000

// A network can be too tangled for any memory, so this is said before compiling starts.
pub fn size_warning(plan: Plan) -> Text? {
  if plan.entries <= F64(many_entries) { return none }
  "the best order found has over {many_entries.with_commas()} table entries, "
    + "so compiling may run out of memory, or make a program that's too large for a phone"
}

// An officer could mistake a state that's called unknown for the word that says "not observed".
pub fn state_warnings(factors: [Factor]) -> List<Text> {
  claim every factor in factors {
    every state in factor.states {
      if state.lower_ascii() == "unknown" { result.has(state_warning(factor, state)) }
    }
  }

  factors.flat_map(factor => {
    factor.states
      .filter(state => state.equals_no_case_ascii(unknown))
      .map(state => state_warning(factor, state))
  })
}

// What the word means depends on the whole factor, which may have both `Unknown` and `unknown`.
// This is public so that main can claim that it prints this very warning.
pub fn state_warning(factor: Factor, state: Str) -> Text {
  name = factor.name
  meaning = if means_unobserved(factor, unknown) {
    "wasn't observed, and not that it has this state"
  } else {
    "was observed in its state `{unknown}`, and not that it wasn't observed"
  }

  "{name} has a state called `{state}`, and `{name}={unknown}` will mean that {name} {meaning}, "
    + "so consider renaming the state"
}

pub fn summary(plan: Plan, program: Program, byte_count: Size, cases: [Case]) -> Text {
  proved require are_about(cases, program.factors)

  order = plan.order.map(factor => program.factors[factor].name)
  var text = "Order ({plan.method.title()}): {listed(order, if_empty: "nothing to eliminate")}\n"
  text += "Size: {size(program)}, {byte_count.with_noun("byte", "bytes")}\n"
  for case in cases {
    text += "\nCase {case.name}: {listed(case.words, if_empty: "nothing observed")}\n"
    text += answer(program, program.answer(case.evidence), indent: "  ")
  }

  text
}

fn listed(words: [Text], if_empty: Str) -> Text {
  if words.is_empty() { if_empty } else { words.join(" ") }
}

fn size(program: Program) -> Text {
  steps = program.steps
  parts = [
    steps.count(step => step is :input(_, _)).with_noun("input", "inputs"),
    steps.count(step => step is :constant(_)).with_noun("constant", "constants"),
    steps.count(step => step is :apply(:add, _, _)).with_noun("addition", "additions"),
    steps
      .count(step => step is :apply(:multiply, _, _))
      .with_noun("multiplication", "multiplications"),
  ]
  "{steps.size.with_noun("step", "steps")} ({parts.join(", ")})"
}

pub fn answer(program: Program, found: Answer, indent: Str = "") -> Text {
  :chances(chances) =
    found else return "{indent}impossible: the tables give these observations no chance\n"
  labels = List.filled_by(
    chances.size,
    state => Outcome { factor: program.target, state }.text(program.factors),
  )
  width = labels.map(label => label.char_count()).max() else panic("a factor has a state")
  var text = ""
  for state, chance in chances {
    text += "{indent}{labels[state].pad_end(width)}  {chance.percent().pad_start(6)}  {chance}\n"
  }

  text
}
