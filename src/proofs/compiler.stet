// Why elimination is right. At every stage, the product of the potentials is a world's weight,
// summed over the factors that are gone.
part of compiler

spec fn product(potentials: [Potential], run: Run, world: World) -> Int {
  last = potentials.last() else return 1
  product(potentials[..potentials.size - 1], run, world) * last.value(run, world)
}

spec fn cover(potentials: [Potential], world: World) -> Bool {
  every one in potentials { one.covers(world) }
}

spec fn all_belong(potentials: [Potential], builder: Builder) -> Bool {
  every one in potentials { one.belongs_to(builder) }
}

spec fn any_splits_on(potentials: [Potential], factor: Int) -> Bool {
  any one in potentials { one.splits_on(factor) }
}

spec fn are_among(few: [Potential], all: [Potential]) -> Bool {
  every one in few {
    any other in all { identical(one, other) }
  }
}

spec fn make_partial_sum(
  potentials: [Potential],
  builder: Builder,
  network: Network,
  gone: [Int],
) -> Bool {
  every world: World {
    if world.fits(network) {
      cover(potentials, world) and every run: Run {
        if run.follows(builder.steps) {
          product(potentials, run, world)
            == PartialSum { network, inputs: run.inputs, gone }.at(world)
        }
      }
    }
  }
}

// The potentials are the tables and the inputs of the first `count` factors.
spec fn weigh_factors(
  potentials: [Potential],
  builder: Builder,
  network: Network,
  world: World,
  count: Int,
) -> Bool {
  if world.fits(network) {
    cover(potentials, world) and every run: Run {
      if run.follows(builder.steps) {
        product(potentials, run, world) == world_weight(network, run.inputs, world, count)
      }
    }
  }
}

proof fn nothing_is_gone(potentials: [Potential], builder: Builder, network: Network) {
  require every world: World {
    weigh_factors(potentials, builder, network, world, network.factors.size)
  }

  claim make_partial_sum(potentials, builder, network, [])
}

spec fn is_split(all: [Potential], left: [Potential], right: [Potential]) -> Bool {
  every world: World {
    if cover(all, world) {
      cover(left, world) and cover(right, world) and every run: Run {
        product(all, run, world) == product(left, run, world) * product(right, run, world)
      }
    }
  }
}

// `whole` is the product of all the potentials but those that are `left`.
spec fn multiplies(
  builder: Builder,
  all: [Potential],
  whole: Potential,
  left: [Potential],
) -> Bool {
  every world: World {
    if cover(all, world) {
      whole.covers(world) and cover(left, world) and every run: Run {
        if run.follows(builder.steps) {
          product(all, run, world) == product(left, run, world) * whole.value(run, world)
        }
      }
    }
  }
}

proof fn any_can_go_last(all: [Potential], at: Int) {
  require 0 <= at < all.size
  claim every world: World {
    every run: Run {
      product(all, run, world) == product(all.without(at), run, world) * all[at].value(run, world)
    }
  }

  earlier = all[..all.size - 1]
  if at < earlier.size { any_can_go_last(earlier, at) }
}

spec fn eliminates(
  builder: Builder,
  before: [Potential],
  factor: Size,
  count: Size,
  after: [Potential],
  world: World,
) -> Bool {
  if factor < world.states.size
      and every state in 0..count { cover(before, world.with_state(factor, state)) }
      and count > 0 {
    cover(after, world) and every run: Run {
      if run.follows(builder.steps) {
        product(after, run, world) == range_list(0, count)
          .sum(state => product(before, run, world.with_state(factor, state)))
      }
    }
  }
}

// The distributive law: potentials that ignore a factor can stay outside the sum over it.
proof fn others_factor_out(
  builder: Builder,
  all: [Potential],
  parts: [Potential],
  others: [Potential],
  whole: Potential,
  sum: Potential,
  factor: Size,
  count: Size,
  world: World,
) {
  require is_split(all, parts, others), every one in others { one.ignores(factor) }
  require multiplies(builder, parts, whole, []), sums_out(builder, whole, factor, count, sum, world)
  claim eliminates(builder, all, factor, count, others + [sum], world)

  if factor < world.states.size
      and count > 0
      and every state in 0..count { cover(all, world.with_state(factor, state)) } {
    prove whole.covers_states(world, factor, count)
    prove cover(all, world.with_state(factor, 0))
    prove cover(others, world.with_state(factor, 0))
    prove cover(others + [sum], world)
    prove every run: Run {
      if run.follows(builder.steps) {
        product(others + [sum], run, world)
          == range_list(0, count).sum(state => product(all, run, world.with_state(factor, state)))
      }
    } by {
      prove every state in range_list(0, count) {
        next = world.with_state(factor, state)
        product(all, run, next) == product(others, run, world) * whole.value(run, next)
      } by {
        product_ignores(others, run, world, factor, state)
        prove cover(all, world.with_state(factor, state))
      }

      sum_scaled(
        range_list(0, count),
        product(others, run, world),
        state => whole.value(run, world.with_state(factor, state)),
        state => product(all, run, world.with_state(factor, state)),
      )
    }
  }
}

proof fn product_ignores(others: [Potential], run: Run, world: World, factor: Size, state: Size) {
  require every one in others { one.ignores(factor) }
  claim product(others, run, world.with_state(factor, state)) == product(others, run, world)
}

proof fn elimination_is_sound(
  network: Network,
  gone: [Int],
  factor: Size,
  before: [Potential],
  earlier: Builder,
  after: [Potential],
  builder: Builder,
) {
  require factor < network.factors.size, not gone.has(factor), builder.extends(earlier)
  require make_partial_sum(before, earlier, network, gone)
  require every world: World {
    eliminates(builder, before, factor, state_count(network, factor), after, world)
  }

  claim make_partial_sum(after, builder, network, gone + [factor])

  prove every world: World {
    if world.fits(network) {
      cover(after, world) and every run: Run {
        if run.follows(builder.steps) {
          product(after, run, world)
            == PartialSum { network, inputs: run.inputs, gone }.over(factor).at(world)
        }
      }
    }
  } by {
    count = state_count(network, factor)
    prove every state in 0..count { world.with_state(factor, state).fits(network) }
    prove every run: Run {
      if run.follows(builder.steps) {
        product(after, run, world)
          == PartialSum { network, inputs: run.inputs, gone }.over(factor).at(world)
      }
    } by {
      sum = PartialSum { network, inputs: run.inputs, gone }
      sum_lemmas.one_more_gone(sum, factor, world)
      prove every state in states_of(network, factor) {
        product(before, run, world.with_state(factor, state))
          == sum.at(world.with_state(factor, state))
      }
    }
  }
}

proof fn outputs_are_weights(
  network: Network,
  order: [Size],
  remaining: [Potential],
  builder: Builder,
  last: Potential,
  whole: Program,
  inputs: Inputs,
) {
  require network.is_elimination_order(order), make_partial_sum(remaining, builder, network, order)
  require multiplies(builder, remaining, last, []),
    lists_registers(whole.outputs, last, network.target)
  require whole.steps == builder.steps, whole.outputs.size == state_count(network, network.target)
  claim whole.weights(inputs) == weights_by_state(network, inputs, network.target)

  run = run_of(whole.steps, inputs)
  sum = PartialSum { network, inputs, gone: order }
  prove every state, output in whole.outputs {
    run.value(output) == weight_lemmas.weight(network, inputs.seeing(network.target, state))
  } by {
    world = first_world(network).with_state(network.target, state)
    prove world.fits(network)
    sum_lemmas.last_factor_observed(sum, Outcome { factor: network.target, state })
  }
}
