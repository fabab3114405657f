// The compiler works in whole numbers, and not in the fractions that define an answer. A *weight*
// is a chance times the scales of the tables that it came from, and this proves that nothing is
// lost.
import ./evidence { Observation }
import ./inputs { Inputs }
import ./meaning { World, chance_of, first_world, states_of, sum_of_chances, world_chance }
import ./network { Network }
import ./ratio { Ratio }
import ./tables { Table }

// The chance that a factor's table gives to its state in this world, times the table's scale.
pub spec fn table_weight(own: Table, factor: Int, world: World) -> Int {
  claim result >= 0

  row = own.rows.get(world.row_label(own)) else return 0
  chance = row.chances.get(world.state(factor)) else return 0
  chance.numerator.value() * own.scale.value() / chance.denominator.value()
}

// The product of the first `count` tables' weights, and of those factors' inputs.
pub spec fn world_weight(network: Network, inputs: Inputs, world: World, count: Int) -> Int {
  claim result >= 0

  if count <= 0 { return 1 }
  factor = count - 1
  own = network.tables.get(factor) else return 0
  world_weight(network, inputs, world, factor) * table_weight(own, factor, world)
    * inputs.value(factor, world.state(factor))
}

// Tries every state of each of the first `count` factors, and adds up those worlds' weights.
pub spec fn sum_of_worlds(network: Network, inputs: Inputs, world: World, count: Int) -> Int {
  claim result >= 0

  if count <= 0 {
    return world_weight(network, inputs, world, network.factors.size)
  }

  factor = count - 1
  states_of(network, factor)
    .sum(state => sum_of_worlds(network, inputs, world.with_state(factor, state), factor))
}

// The chance of making these observations, times every table's scale.
pub spec fn weight(network: Network, inputs: Inputs) -> Int {
  sum_of_worlds(network, inputs, first_world(network), network.factors.size)
}

// The weight of the observations together with each state of a factor, in turn.
pub spec fn weights_by_state(network: Network, inputs: Inputs, factor: Size) -> [Int] {
  states_of(network, factor).map(state => weight(network, inputs.seeing(factor, state)))
}

// The product of the first `count` tables' scales.
pub spec fn scale_of(network: Network, count: Int) -> Int {
  claim result > 0

  if count <= 0 { return 1 }
  own = network.tables.get(count - 1) else return 1
  scale_of(network, count - 1) * own.scale.value()
}

// The chance that a weight of the whole network stands for.
pub spec fn unscaled(network: Network, part: Int) -> Ratio {
  Ratio { part, whole: scale_of(network, network.factors.size) }
}

pub proof fn weight_is_scaled_chance(network: Network, seen: [Observation]) {
  claim chance_of(network, seen).equals(unscaled(network, weight(network, Inputs.of(seen))))

  sums_agree(network, seen, first_world(network), network.factors.size)
}

// The division in `table_weight` never rounds.
pub proof fn entry_is_exact(network: Network, factor: Int, world: World) {
  require 0 <= factor < network.tables.size

  spec own = network.tables[factor]
  claim world.entry(network, factor)
    .equals(Ratio { part: table_weight(own, factor, world), whole: own.scale.value() })
}

proof fn products_agree(network: Network, seen: [Observation], world: World, count: Int) {
  require count <= network.tables.size
  claim world_chance(network, seen, world, count).equals(Ratio {
    part: world_weight(network, Inputs.of(seen), world, count),
    whole: scale_of(network, count),
  })

  if count > 0 {
    factor = count - 1
    own = network.tables[factor]
    products_agree(network, seen, world, factor)
    entry_is_exact(network, factor, world)
    ratio.times_of_equals(
      world_chance(network, seen, world, factor),
      world.entry(network, factor),
      Ratio {
        part: world_weight(network, Inputs.of(seen), world, factor),
        whole: scale_of(network, factor),
      },
      Ratio { part: table_weight(own, factor, world), whole: own.scale.value() },
    )
  }
}

proof fn sums_agree(network: Network, seen: [Observation], world: World, count: Int) {
  claim sum_of_chances(network, seen, world, count)
    .equals(unscaled(network, sum_of_worlds(network, Inputs.of(seen), world, count)))

  if count <= 0 {
    products_agree(network, seen, world, network.factors.size)
  } else {
    factor = count - 1
    states = states_of(network, factor)
    terms =
      states.map(state => sum_of_chances(network, seen, world.with_state(factor, state), factor))
    parts = states.map(
      state => sum_of_worlds(network, Inputs.of(seen), world.with_state(factor, state), factor)
    )
    prove every at, term in terms { term.equals(unscaled(network, parts[at])) } by {
      sums_agree(network, seen, world.with_state(factor, states[at]), factor)
    }

    ratio.total_over_common_whole(terms, parts, scale_of(network, network.factors.size))
  }
}
