// Removes the steps that no output depends on. Folding constants and multiplying by zero both leave
// such steps behind.
import ./inputs { Inputs }
import ./program { Program }
import ./steps { Register, Run, Step, run_of }

pub fn prune(program: Program) -> Program {
  claim never panics
  claim result.factors == program.factors and result.target == program.target
  claim every inputs: Inputs { result.weights(inputs) == program.weights(inputs) }

  is_needed = find_needed(program)
  var kept = List<Step>(), moved = List<Register?>()
  for at, step in program.steps {
    invariant moved.size == at
    invariant every from, to in moved {
      if to is some(register) { register < kept.size } else { not is_needed[from] }
    }

    invariant every run: Run {
      if run.follows(kept) { agrees(run, run_of(program.steps, run.inputs), moved) }
    }

    if is_needed[at] {
      kept.push(renumbered(step, moved))
      moved.push(kept.size - 1)
    } else {
      moved.push(none)
    }
  }

  outputs = program.outputs.map(output => new_register(moved, output))
  Program { factors: program.factors, target: program.target, steps: kept, outputs }
}

// Each register that's kept has the value that it had before it was moved.
spec fn agrees(run: Run, original: Run, moved: [Register?]) -> Bool {
  every from, to in moved {
    if to is some(register) { run.value(register) == original.value(from) }
  }
}

fn find_needed(program: Program) -> List<Bool> {
  claim never panics
  claim result.size == program.steps.size and every output in program.outputs { result[output] }
  claim operands_are_needed(program.steps, result, 0)

  var is_needed = List.filled(program.steps.size, false)
  for output in program.outputs { is_needed[output] = true }
  for at, step in reverse program.steps {
    // Operands come before their step, so one pass from the end finds them all.
    invariant operands_are_needed(program.steps, is_needed, at)

    if is_needed[at] and step is :apply(_, a, b) {
      is_needed[a] = true
      is_needed[b] = true
    }
  }

  is_needed
}

// From position `first` on, a step that's needed only uses steps that are needed.
spec fn operands_are_needed(steps: [Step], is_needed: [Bool], first: Int) -> Bool {
  every at, step in steps {
    if at >= first and is_needed.get(at) == true and step is :apply(_, a, b) {
      is_needed.get(a) == true and is_needed.get(b) == true
    }
  }
}

fn renumbered(step: Step, moved: [Register?]) -> Step {
  :apply(operator, a, b) = step else return step
  :apply(operator, new_register(moved, a), new_register(moved, b))
}

fn new_register(moved: [Register?], register: Register) -> Register {
  moved[register] else panic("a register that's needed is kept")
}
