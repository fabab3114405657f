// The compiler works in whole numbers, and not in the fractions that define an answer. A *weight*
// is a chance times the scales of the tables and the weightings that it came from, and this proves
// that nothing is lost.
import ../inputs { Inputs, Weighting, state_weight, weighting_scale }
import ../network { Network }
import ../tables { Table }
import ../spec/meaning {
  Shifts, World, first_world, shifted_chance, state_count, states_of, sum_of_chances, world_chance,
}
import ../spec/ratio { Ratio }

// The chance that a factor's table gives to its state in this world, times the table's scale.
pub spec fn table_weight(own: Table, factor: Int, world: World) -> Int {
  claim result >= 0

  row = own.rows.get(world.row_label(own)) else return 0
  chance = row.chances.get(world.state(factor)) else return 0
  chance.numerator.value() * own.scale.value() / chance.denominator.value()
}

// The product of the first `count` tables' weights, and of those factors' inputs.
pub spec fn world_weight(network: Network, inputs: Inputs, world: World, count: Int) -> Int {
  claim result >= 0

  if count <= 0 { return 1 }
  factor = count - 1
  own = network.tables.get(factor) else return 0
  world_weight(network, inputs, world, factor) * table_weight(own, factor, world)
    * inputs.value(factor, world.state(factor))
}

// Tries every state of each of the first `count` factors, and adds up those worlds' weights.
pub spec fn sum_of_worlds(network: Network, inputs: Inputs, world: World, count: Int) -> Int {
  claim result >= 0

  if count <= 0 {
    return world_weight(network, inputs, world, network.factors.size)
  }

  factor = count - 1
  states_of(network, factor)
    .sum(state => sum_of_worlds(network, inputs, world.with_state(factor, state), factor))
}

// The chance of making these observations, times every table's scale.
pub spec fn weight(network: Network, inputs: Inputs) -> Int {
  sum_of_worlds(network, inputs, first_world(network), network.factors.size)
}

// The weight of the observations together with each state of a factor, in turn.
pub spec fn weights_by_state(network: Network, inputs: Inputs, factor: Size) -> [Int] {
  states_of(network, factor).map(state => weight(network, inputs.seeing(factor, state)))
}

// The product of the first `count` tables' scales.
pub spec fn scale_of(network: Network, count: Int) -> Int {
  claim result > 0

  if count <= 0 { return 1 }
  own = network.tables.get(count - 1) else return 1
  scale_of(network, count - 1) * own.scale.value()
}

// The product of the first `count` factors' scales, both their tables' and their weightings'.
pub spec fn full_scale(network: Network, weightings: Map<Size, Weighting>, count: Int) -> Int {
  require count <= network.tables.size
  claim result > 0
  claim if weightings.size == 0 { result == scale_of(network, count) }

  if count <= 0 { return 1 }
  factor = count - 1
  full_scale(network, weightings, factor) * network.tables[factor].scale.value()
    * weighting_scale(weightings, factor)
}

// The chance that a weight of the whole network stands for.
pub spec fn unscaled(network: Network, weightings: Map<Size, Weighting>, part: Int) -> Ratio {
  Ratio { part, whole: full_scale(network, weightings, network.factors.size) }
}

// Each state's weight, over its weighting's scale, is its shift.
pub spec fn match_shifts(
  weightings: Map<Size, Weighting>,
  shifts: Shifts,
  network: Network,
) -> Bool {
  every factor in 0..network.factors.size {
    every state in 0..state_count(network, factor) {
      shifts.at(factor, state).equals(Ratio {
        part: state_weight(weightings, factor, state),
        whole: weighting_scale(weightings, factor),
      })
    }
  }
}

pub proof fn weight_is_scaled_chance(network: Network, inputs: Inputs, shifts: Shifts) {
  require match_shifts(inputs.weightings, shifts, network)
  claim shifted_chance(network, inputs.seen, shifts)
    .equals(unscaled(network, inputs.weightings, weight(network, inputs)))

  sums_agree(network, inputs, shifts, first_world(network), network.factors.size)
}

// The division in `table_weight` never rounds.
pub proof fn entry_is_exact(network: Network, factor: Int, world: World) {
  require 0 <= factor < network.tables.size

  spec own = network.tables[factor]
  claim world.entry(network, factor)
    .equals(Ratio { part: table_weight(own, factor, world), whole: own.scale.value() })
}

pub proof fn products_agree(
  network: Network,
  inputs: Inputs,
  shifts: Shifts,
  world: World,
  count: Int,
) {
  require count <= network.tables.size, world.fits(network)
  require match_shifts(inputs.weightings, shifts, network)
  claim world_chance(network, inputs.seen, shifts, world, count).equals(Ratio {
    part: world_weight(network, inputs, world, count),
    whole: full_scale(network, inputs.weightings, count),
  })

  if count > 0 {
    factor = count - 1
    (own, state) = (network.tables[factor], world.state(factor))
    earlier = world_chance(network, inputs.seen, shifts, world, factor)
    scaled = Ratio {
      part: world_weight(network, inputs, world, factor),
      whole: full_scale(network, inputs.weightings, factor),
    }

    entry = Ratio { part: table_weight(own, factor, world), whole: own.scale.value() }
    products_agree(network, inputs, shifts, world, factor)
    entry_is_exact(network, factor, world)
    ratio.times_of_equals(
      earlier.times(world.entry(network, factor)),
      shifts.at(factor, state),
      scaled.times(entry),
      Ratio {
        part: state_weight(inputs.weightings, factor, state),
        whole: weighting_scale(inputs.weightings, factor),
      },
    )
  }
}

proof fn sums_agree(network: Network, inputs: Inputs, shifts: Shifts, world: World, count: Int) {
  require count <= network.tables.size, world.fits(network)
  require match_shifts(inputs.weightings, shifts, network)
  claim sum_of_chances(network, inputs.seen, shifts, world, count)
    .equals(unscaled(network, inputs.weightings, sum_of_worlds(network, inputs, world, count)))

  if count <= 0 {
    products_agree(network, inputs, shifts, world, network.factors.size)
  } else {
    factor = count - 1
    states = states_of(network, factor)
    terms = states.map(
      state => sum_of_chances(network, inputs.seen, shifts, world.with_state(factor, state), factor)
    )
    parts =
      states.map(state => sum_of_worlds(network, inputs, world.with_state(factor, state), factor))
    prove every at, term in terms {
      term.equals(unscaled(network, inputs.weightings, parts[at]))
    } by {
      sums_agree(network, inputs, shifts, world.with_state(factor, states[at]), factor)
    }

    ratio.total_over_common_whole(
      terms,
      parts,
      full_scale(network, inputs.weightings, network.factors.size),
    )
  }
}
