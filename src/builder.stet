// Writes a program's steps, and leaves out those that a phone wouldn't need to do.
import big { Nat }
import ./factors { Factor }
import ./steps { Operator, Register, Run, Step }

pub type Builder {
  pub readonly factors: List<Factor>,
  pub readonly steps: List<Step>,
  registers: Map<Step, Register>,
}
  claim every step, register in @registers { @steps.get(register) == step }
  claim every at, step in @steps { step.earliest_position() <= at and step.is_about(@factors) }

pub fn Builder.new(factors: [Factor]) -> Builder {
  Builder { factors, steps: [], registers: Map() }
}

// Whatever was true of the earlier registers still is.
pub spec fn Builder.extends(self, earlier: Builder) -> Bool {
  @factors == earlier.factors and @steps.size >= earlier.steps.size and every run: Run {
    if run.follows(@steps) { run.follows(earlier.steps) }
  }
}

pub spec fn Builder.has_states(self, factor: Size, count: Size) -> Bool {
  factor < @factors.size and count == @factors[factor].states.size
}

// Adds the step, unless the program has it already.
pub fn Builder.emit(edit self, step: Step) -> Register {
  proved require step.earliest_position() <= @steps.size, step.is_about(@factors)
  claim @extends(old self) and result < @steps.size
  claim every run: Run {
    if run.follows(@steps) { run.value(result) == run.result_of(step) }
  }

  if @registers.get(step) is some(earlier) { return earlier }
  register = @steps.size
  @steps.push(step)
  @registers[step] = register
  register
}

// Returns a register that holds the sum or the product of two others.
pub fn Builder.apply(edit self, operator: Operator, a: Register, b: Register) -> Register {
  proved require a < @steps.size, b < @steps.size
  claim @extends(old self) and result < @steps.size
  claim every run: Run {
    if run.follows(@steps) {
      run.value(result) == operator.exact(run.value(a), run.value(b))
    }
  }

  if (@shortcut(operator, a, b) else @shortcut(operator, b, a)) is some(register) {
    return register
  }

  if @steps[a] is :constant(x) and @steps[b] is :constant(y) {
    return @emit(:constant(operator.apply(x, y)))
  }

  // With the operands in order, a + b and b + a share one step.
  @emit(:apply(operator, min(a, b), max(a, b)))
}

// Finds the result without a new step, for 0 + b, 0 * b and 1 * b.
fn Builder.shortcut(self, operator: Operator, a: Register, b: Register) -> Register? {
  claim every run: Run {
    if result is some(register) and run.follows(@steps) {
      run.value(register) == operator.exact(run.value(a), run.value(b))
    }
  }

  :constant(number) = @steps[a] else return none
  match operator {
    :add if number.is_zero() => b
    :multiply if number.is_zero() => a
    :multiply if number.to_u64() == 1 => b
    else => none
  }
}
