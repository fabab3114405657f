// What a user can rely on, from a network's tables to the answer. Nothing here runs.
//
// These cover the calls that return. `compile` would panic on a table that lacks a row or a chance,
// but network_file refuses those first, which is only tested.
part proofs/guarantees

import ./compiler { compile }
import ./factors { Observation }
import ./meaning {
  World, first_world, state_count, states_of, sum_of_worlds, table_weight, weight, world_weight,
}
import ./network { Network }
import ./program { Answer }
import ./sums
import ./tables { Table }

// Each chance is exactly P(state and observations) / P(observations), in any elimination order.
pub proof fn answers_are_exact(network: Network, order: [Size], seen: List<Observation>) {
  require network.is_elimination_order(order)
  claim if compile(network, order) returns program and program.answer(seen) returns answer {
    is_exact(answer, network, seen)
  }

  sums.every_state_is_summed(network, seen, network.target)
}

// Nobody is told that a field which could exist is impossible, or given chances for one that can't.
pub proof fn impossible_when_no_world_fits(
  network: Network,
  order: [Size],
  seen: List<Observation>,
) {
  require network.is_elimination_order(order)
  require every observation in seen { observation.factor < network.factors.size }
  claim if compile(network, order) returns program and program.answer(seen) returns answer {
    (answer is :impossible) == not any world: World { could_happen(network, seen, world) }
  }

  sums.every_state_is_summed(network, seen, network.target)
  weight_is_zero_only_then(network, seen)
}

pub spec fn is_exact(answer: Answer, network: Network, seen: [Observation]) -> Bool {
  :chances(chances) = answer else return weight(network, seen) == 0
  chances.size == state_count(network, network.target) and every state, chance in chances {
    outcome = Observation { factor: network.target, state }
    chance.is_ratio(weight(network, seen + [outcome]), weight(network, seen))
  }
}

// The world has all that was observed, and every table gives it some chance.
pub spec fn could_happen(network: Network, seen: [Observation], world: World) -> Bool {
  world.fits(network)
    and (every observation in seen { world.state(observation.factor) == observation.state })
    and every factor, own in network.tables { has_a_chance(own, factor, world) }
}

spec fn has_a_chance(own: Table, factor: Int, world: World) -> Bool {
  own.rows.get(world.row_label(own)) is some(row)
    and row.chances.get(world.state(factor)) is some(chance)
    and chance.numerator.value() > 0
}
