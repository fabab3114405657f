// Straight-line arithmetic on whole numbers. Each step's result goes in a register of its own,
// which has the step's position as its number.
import big { Nat }
import ./evidence { Observation }
import ./factors { Factor }
import ./inputs { Inputs, Weighting, input_value }

pub type Register = Size

pub type Step =
  | input(factor: Size, state: Size)  // how much the state counts, which is usually 1
  | constant(Nat)
  | apply(Operator, Register, Register)

pub table Operator | symbol: Str {
  add              | "+"
  multiply         | "*"
}

pub spec fn Operator.exact(self, a: Int, b: Int) -> Int {
  match self {
    :add => a + b
    :multiply => a * b
  }
}

pub fn Operator.apply(self, a: Nat, b: Nat) -> Nat {
  claim result.value() == @exact(a.value(), b.value())

  match self {
    :add => a.add(b)
    :multiply => a.mul(b)
  }
}

// The first position at which the step's operands have both been worked out.
pub fn Step.earliest_position(self) -> Int {
  if self is :apply(_, a, b) { max(a, b) + 1 } else { 0 }
}

// An input has to be one of these factors' states.
pub fn Step.is_about(self, factors: [Factor]) -> Bool {
  :input(factor, state) = self else return true
  factor < factors.size and state < factors[factor].states.size
}

pub spec fn is_straight_line(steps: [Step]) -> Bool {
  every at, step in steps { step.earliest_position() <= at }
}

// The inputs, and a value for each register.
pub spec data Run { inputs: Inputs, values: List<Int> }

pub spec fn Run.value(self, register: Int) -> Int { @values.get(register) else 0 }

pub spec fn Run.result_of(self, step: Step) -> Int {
  match step {
    :input(factor, state) => @inputs.value(factor, state)
    :constant(number) => number.value()
    :apply(operator, a, b) => operator.exact(@value(a), @value(b))
  }
}

// Each register holds the result of its step.
pub spec fn Run.follows(self, steps: [Step]) -> Bool {
  every at, step in steps { @value(at) == @result_of(step) }
}

// What it means to do the steps in order.
pub spec fn run_of(steps: [Step], inputs: Inputs) -> Run {
  claim identical(result.inputs, inputs) and result.values.size == steps.size
  claim if is_straight_line(steps) { result.follows(steps) }

  last = steps.last() else return Run { inputs, values: [] }
  earlier = run_of(steps[..steps.size - 1], inputs)
  Run { inputs, values: earlier.values + [earlier.result_of(last)] }
}

// Returns the values of the `outputs`. Forecasts can make every number very long, so each of the
// others is dropped after the last step that uses it.
pub fn evaluate(
  steps: [Step],
  outputs: [Register],
  seen: [Observation],
  weightings: Map<Size, Weighting>,
) -> List<Nat> {
  proved require is_straight_line(steps), every output in outputs { output < steps.size }
  proved require every step in steps {
    if step is :input(factor, state) and weightings.get(factor) is some(own) {
      state < own.weights.size
    }
  }

  spec run = run_of(steps, Inputs { seen, weightings })
  claim result.map(number => number.value()) == outputs.map(output => run.value(output))

  last_use = find_last_uses(steps, outputs)
  var registers = List<Nat>()
  for at, step in steps {
    invariant registers.size == at and every register, number in registers {
      last_use[register] < at or number.value() == run.value(register)
    }

    registers.push(match step {
      :input(factor, state) => input_value(seen, weightings, factor, state)
      :constant(number) => number
      :apply(operator, a, b) => operator.apply(registers[a], registers[b])
    })

    if step is :apply(_, a, b) {
      if last_use[a] == at { registers[a] = Nat.zero() }
      if last_use[b] == at { registers[b] = Nat.zero() }
    }
  }

  outputs.map(output => registers[output])
}

// For each register, the position of the last step that uses it. An output is used after them all.
fn find_last_uses(steps: [Step], outputs: [Register]) -> List<Size> {
  proved require is_straight_line(steps), every output in outputs { output < steps.size }
  claim result.size == steps.size and every output in outputs { result[output] == steps.size }
  claim are_kept_for(steps, result)

  var last_use = List<Size>.filled(steps.size, 0)
  for at, step in steps {
    if step is :apply(_, a, b) {
      last_use[a] = at
      last_use[b] = at
    }
  }

  for output in outputs { last_use[output] = steps.size }

  last_use
}

// None of these steps comes after the last use of one of its operands.
spec fn are_kept_for(steps: [Step], last_use: [Size]) -> Bool {
  every at, step in steps {
    if step is :apply(_, a, b) {
      max(a, b) < last_use.size and last_use[a] >= at and last_use[b] >= at
    }
  }
}
