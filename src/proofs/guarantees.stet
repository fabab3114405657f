// Why shares of the weights are chances, and why observations have no weight exactly when no world
// that has them could happen.
part of guarantees

proof fn shares_are_exact(answer: Answer, network: Network, seen: [Observation]) {
  require answer.shares_out(scaling.weights_by_state(network, Inputs.of(seen), network.target))
  claim is_exact(answer, network, seen)

  sums.every_state_is_summed(network, Inputs.of(seen), network.target)
  scaling.weight_is_scaled_chance(network, seen)
  if answer is :chances(chances) {
    prove every state, chance in chances {
      outcome = exactly(network.target, state)
      chance.ratio().equals(chance_of(network, seen + [outcome]).over(chance_of(network, seen)))
    } by {
      both = seen + [exactly(network.target, state)]
      share = Ratio {
        part: weight(network, Inputs.of(both)),
        whole: weight(network, Inputs.of(seen)),
      }

      (above, below) = (chance_of(network, both), chance_of(network, seen))
      scaling.weight_is_scaled_chance(network, both)
      ratio.common_whole_cancels(
        above,
        below,
        share.part,
        share.whole,
        scale_of(network, network.factors.size),
      )
      ratio.equals_both(chance.ratio(), above.over(below), share)
    }
  }
}

proof fn weight_is_zero_only_then(network: Network, seen: [Observation]) {
  require every observation in seen { observation.factor < network.factors.size }
  claim (weight(network, Inputs.of(seen)) == 0)
    == not any world: World { could_happen(network, seen, world) }

  count = network.factors.size
  prove every world: World {
    if world.fits(network) {
      could_happen(network, seen, world)
        == (world_weight(network, Inputs.of(seen), world, count) > 0)
    }
  } by {
    no_term_is_zero(network, seen, world, count)
  }

  prove every world: World {
    if world.fits(network) {
      world_weight(network, Inputs.of(seen), world, count) <= weight(network, Inputs.of(seen))
    }
  } by {
    each_world_counts(network, seen, world, first_world(network), count)
  }

  if not any world: World { could_happen(network, seen, world) } {
    only_worlds_count(network, seen, first_world(network), count)
  }
}

proof fn no_term_is_zero(network: Network, seen: [Observation], world: World, count: Int) {
  require count <= network.tables.size
  claim (world_weight(network, Inputs.of(seen), world, count) > 0) == every factor in 0..count {
    evidence.allows(seen, factor, world.state(factor))
      and has_a_chance(network.tables[factor], factor, world)
  }

  if count > 0 {
    no_term_is_zero(network, seen, world, count - 1)
    no_chance_is_lost(network.tables[count - 1], count - 1, world)
  }
}

proof fn no_chance_is_lost(own: Table, factor: Int, world: World) {
  claim (table_weight(own, factor, world) > 0) == has_a_chance(own, factor, world)
}

proof fn each_world_counts(
  network: Network,
  seen: [Observation],
  goal: World,
  start: World,
  count: Int,
) {
  require goal.fits(network), start.states.size == goal.states.size, 0 <= count <= goal.states.size
  require every factor in count..goal.states.size { start.states[factor] == goal.states[factor] }
  claim world_weight(network, Inputs.of(seen), goal, network.factors.size)
    <= sum_of_worlds(network, Inputs.of(seen), start, count)

  if count > 0 {
    factor = count - 1
    each_world_counts(network, seen, goal, start.with_state(factor, goal.state(factor)), factor)
    prove states_of(network, factor)[goal.state(factor)] == goal.state(factor)
  }
}

proof fn only_worlds_count(network: Network, seen: [Observation], start: World, count: Int) {
  require start.fits(network), count <= network.factors.size
  require every world: World {
    if world.fits(network) {
      world_weight(network, Inputs.of(seen), world, network.factors.size) == 0
    }
  }

  claim sum_of_worlds(network, Inputs.of(seen), start, count) == 0

  if count > 0 {
    prove every state in states_of(network, count - 1) {
      sum_of_worlds(network, Inputs.of(seen), start.with_state(count - 1, state), count - 1) == 0
    } by {
      only_worlds_count(network, seen, start.with_state(count - 1, state), count - 1)
    }
  }
}
