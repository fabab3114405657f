// Compiles a network by variable elimination. The arithmetic that would answer one question is
// written down instead of being done, with inputs in place of the observations.
import big { Nat }
import ./builder { Builder }
import ./network { Network }
import ./potential { Potential, combine, sum_out }
import ./program { Program }
import ./prune { prune }
import ./steps { Register }

// `order` has every factor but the target, once. It decides the program's size, but not its
// answers.
pub fn compile(network: Network, order: [Size]) -> Program {
  var builder = Builder()
  var potentials = first_potentials(edit builder, network)
  for factor in order {
    potentials = eliminate(edit builder, potentials, factor, network.factors[factor].states.size)
  }

  outputs = target_registers(multiply_all(edit builder, potentials), network.target)
  prune(Program { factors: network.factors, target: network.target, steps: builder.steps, outputs })
}

fn first_potentials(edit builder: Builder, network: Network) -> List<Potential> {
  var potentials = List<Potential>()
  for factor in 0..network.factors.size {
    potentials.push(potential.of_table(edit builder, network, factor))
    potentials.push(potential.of_inputs(edit builder, factor, network.factors[factor].states.size))
  }

  potentials
}

// Replaces the potentials that mention the factor with their product, summed over its states.
fn eliminate(
  edit builder: Builder,
  take potentials: List<Potential>,
  factor: Size,
  count: Size,
) -> List<Potential> {
  var involved = List<Potential>(), rest = List<Potential>()
  for one in take potentials {
    if one.mentions(factor) { involved.push(one) } else { rest.push(one) }
  }

  whole = multiply_all(edit builder, involved)
  rest.push(sum_out(edit builder, whole, factor, count))
  rest
}

// Takes the smallest potentials first, so that the product stays small for as long as it can.
fn multiply_all(edit builder: Builder, take potentials: List<Potential>) -> Potential {
  var whole = Potential.leaf(builder.emit(:constant(Nat.from_u64(1))))
  while potentials.find_min_by(one => one.entry_count()) is some(smallest) {
    next = potentials.remove(smallest)
    whole = combine(edit builder, :multiply, next, whole)
  }

  whole
}

fn target_registers(last: Potential, target: Size) -> List<Register> {
  :split(factor, leaves) = last else panic("the target is never eliminated")
  if factor != target { panic("every other factor has been eliminated") }
  leaves.map(leaf => {
    :leaf(register) = leaf else panic("every other factor has been eliminated")
    register
  })
}
