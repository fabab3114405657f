// What the command prints for people to read.
import ./factors { Observation }
import ./network_file { Case }
import ./order { Plan }
import ./program { Answer, Program }

pub fn summary(plan: Plan, program: Program, cases: [Case]) -> Text {
  order = plan.order.map(factor => program.factors[factor].name)
  var text = "Order ({plan.rule.title}): {listed(order, if_empty: "nothing to eliminate")}\n"
  text += "Size: {size(program)}\n"
  for case in cases {
    seen = case.seen.map(observation => observation.text(program.factors))
    text += "\nCase {case.name}: {listed(seen, if_empty: "nothing observed")}\n"
    text += answer(program, program.answer(case.seen), indent: "  ")
  }

  text
}

fn listed(words: [Text], if_empty: Str) -> Text {
  if words.is_empty() { if_empty } else { words.join(" ") }
}

fn size(program: Program) -> Text {
  steps = program.steps
  parts = [
    steps.count(step => step is :input(_, _)).with_noun("input", "inputs"),
    steps.count(step => step is :constant(_)).with_noun("constant", "constants"),
    steps.count(step => step is :apply(:add, _, _)).with_noun("addition", "additions"),
    steps
      .count(step => step is :apply(:multiply, _, _))
      .with_noun("multiplication", "multiplications"),
  ]
  "{steps.size.with_noun("step", "steps")} ({parts.join(", ")})"
}

pub fn answer(program: Program, found: Answer, indent: Str = "") -> Text {
  :chances(chances) =
    found else return "{indent}impossible: the tables give these observations no chance\n"
  labels = List.filled_by(
    chances.size,
    state => Observation { factor: program.target, state }.text(program.factors),
  )
  width = labels.map(label => label.char_count()).max() else panic("a factor has a state")
  var text = ""
  for state, chance in chances {
    text += "{indent}{labels[state].pad_end(width)}  {chance.percent().pad_start(6)}  {chance}\n"
  }

  text
}
