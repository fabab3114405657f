// Compiles a network by variable elimination. The arithmetic that would answer one question is
// written down instead of being done, with inputs in place of the observations.
part proofs/compiler

import big { Nat }
import ./builder { Builder }
import ./factors { Outcome }
import ./inputs { Inputs }
import ./network { Network }
import ./potential { Potential, combine, list_registers, lists_registers, sum_out, sums_out }
import ./program { Program }
import ./prune { prune }
import ./steps { Run, run_of }
import ./proofs/sum_lemmas { PartialSum }
import ./proofs/weight_lemmas { weights_by_state, world_weight }
import ./spec/meaning { World, first_world, state_count, states_of }

// The order decides the program's size, but not its answers.
pub fn compile(network: Network, order: [Size]) -> Program {
  proved require network.is_elimination_order(order)
  claim never panics except ["deep recursion"]
  claim terminates
  claim result.factors == network.factors and result.target == network.target

  // Whatever the inputs are, each output is exactly the weight that the tables define.
  claim every inputs: Inputs {
    result.weights(inputs) == weights_by_state(network, inputs, network.target)
  }

  var builder = Builder(network.factors)
  var potentials = first_potentials(edit builder, network)
  for at, factor in order {
    // The potentials' product is a world's weight, summed over the factors that are gone.
    invariant make_partial_sum(potentials, builder, network, order[..at])

    // Nothing depends on a factor that's gone, so at the end only the target is left.
    invariant every gone in order[..at] { not any_splits_on(potentials, gone) }

    spec before = potentials
    spec earlier = builder
    potentials = eliminate(edit builder, potentials, factor, network.factors[factor].states.size)
    proof elimination_is_sound(network, order[..at], factor, before, earlier, potentials, builder)
  }

  spec remaining = potentials
  last = multiply_all(edit builder, potentials)
  spec finished = builder
  prove every other: Size {
    if last.splits_on(other) { other == network.target }
  } by {
    if other >= builder.factors.size {
      potential.splits_on_a_factor(last, builder.factors, builder.steps.size, other)
    }
  }

  outputs = list_registers(builder, last, network.target)
  whole = Program {
    factors: network.factors,
    target: network.target,
    steps: builder.steps,
    outputs,
  }

  prove every inputs: Inputs {
    whole.weights(inputs) == weights_by_state(network, inputs, network.target)
  } by {
    outputs_are_weights(network, order, remaining, finished, last, whole, inputs)
  }

  prune(whole)
}

fn first_potentials(edit builder: Builder, network: Network) -> List<Potential> {
  proved require builder.factors == network.factors
  claim never panics except ["deep recursion"]
  claim builder.factors == network.factors and all_belong(result, builder)
  claim make_partial_sum(result, builder, network, [])

  var potentials = List<Potential>()
  for factor in 0..network.factors.size {
    // Their product is a world's weight in the tables and the inputs so far.
    invariant every world: World { weigh_factors(potentials, builder, network, world, factor) }

    weights = potential.of_table(edit builder, network, factor)
    inputs = potential.of_inputs(edit builder, factor, network.factors[factor].states.size)

    potentials.push(weights)
    potentials.push(inputs)
  }

  proof nothing_is_gone(potentials, builder, network)
  potentials
}

// Replaces the potentials that mention the factor with their product, summed over its states.
fn eliminate(
  edit builder: Builder,
  take potentials: List<Potential>,
  factor: Size,
  count: Size,
) -> List<Potential> {
  proved require all_belong(potentials, builder), builder.has_states(factor, count)
  claim never panics except ["deep recursion"]
  claim builder.extends(old builder) and all_belong(result, builder)
  claim every other: Size {
    if any_splits_on(result, other) { other != factor and any_splits_on(old potentials, other) }
  }

  claim every world: World {
    eliminates(builder, old potentials, factor, count, result, world)
  }

  var (involved, rest) = separate(potentials, factor)
  spec (parts, others) = (involved, rest)
  whole = multiply_all(edit builder, involved)
  sum = sum_out(edit builder, whole, factor, count)
  prove every world: World {
    eliminates(builder, old potentials, factor, count, others + [sum], world)
  } by {
    others_factor_out(builder, old potentials, parts, others, whole, sum, factor, count, world)
  }

  rest.push(sum)
  rest
}

// Returns the potentials that mention the factor, and those that don't.
fn separate(take potentials: List<Potential>, factor: Size) -> (List<Potential>, List<Potential>) {
  claim is_split(old potentials, result.0, result.1)
  claim every one in result.1 { one.ignores(factor) and not one.splits_on(factor) }
  claim are_among(result.0, old potentials) and are_among(result.1, old potentials)

  var involved = List<Potential>(), rest = List<Potential>()
  for at, one in take potentials {
    invariant is_split((old potentials)[..at], involved, rest)

    if one.mentions(factor) { involved.push(one) } else { rest.push(one) }
  }

  (involved, rest)
}

// Takes the smallest potentials first, so that the product stays small for as long as it can.
fn multiply_all(edit builder: Builder, take potentials: List<Potential>) -> Potential {
  proved require all_belong(potentials, builder)
  claim never panics except ["deep recursion"]
  claim builder.extends(old builder) and result.belongs_to(builder)
  claim every factor: Size {
    if result.splits_on(factor) { any_splits_on(old potentials, factor) }
  }

  claim multiplies(builder, old potentials, result, [])

  var whole = Potential.leaf(builder.emit(:constant(Nat.from_u64(1))))
  while potentials.find_min_by(one => one.entry_count()) is some(smallest) {
    invariant multiplies(builder, old potentials, whole, potentials)
    invariant are_among(potentials, old potentials)

    proof any_can_go_last(potentials, smallest)
    next = potentials.remove(smallest)
    whole = combine(edit builder, :multiply, next, whole)
  }

  whole
}
