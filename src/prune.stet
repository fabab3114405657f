// Removes the steps that no output depends on. Folding constants and multiplying by zero both leave
// such steps behind.
import ./program { Program }
import ./steps { Register, Step }

pub fn prune(program: Program) -> Program {
  is_needed = find_needed(program)
  var kept = List<Step>(), moved = List<Register?>()
  for at, step in program.steps {
    if is_needed[at] {
      kept.push(renumbered(step, moved))
      moved.push(kept.size - 1)
    } else {
      moved.push(none)
    }
  }

  outputs = program.outputs.map(output => new_register(moved, output))
  Program { factors: program.factors, target: program.target, steps: kept, outputs }
}

fn find_needed(program: Program) -> List<Bool> {
  var is_needed = List.filled(program.steps.size, false)
  for output in program.outputs { is_needed[output] = true }
  for at, step in reverse program.steps {
    if is_needed[at] and step is :apply(_, a, b) {
      is_needed[a] = true
      is_needed[b] = true
    }
  }

  is_needed
}

fn renumbered(step: Step, moved: [Register?]) -> Step {
  :apply(operator, a, b) = step else return step
  :apply(operator, new_register(moved, a), new_register(moved, b))
}

fn new_register(moved: [Register?], register: Register) -> Register {
  moved[register] else panic("a register that's needed is kept")
}
