// What a network's tables mean, for claims to use. This is the textbook definition, which visits
// every world, works in fractions, and knows nothing of elimination or of scales.
import ../evidence { Observation, allows, exactly }
import ../network { Network, is_label }
import ../tables { Row, Table }
import ./ratio { Ratio }

// One way that things could be: a state for each factor.
pub spec data World { states: List<Size> }

pub spec fn World.state(self, factor: Int) -> Size { @states.get(factor) else 0 }

pub spec fn World.with_state(self, factor: Int, state: Size) -> World {
  claim result.states.size == @states.size

  if 0 <= factor < @states.size {
    World { states: @states.with_item_at(factor, state) }
  } else {
    self
  }
}

pub spec fn state_count(network: Network, factor: Int) -> Size {
  if 0 <= factor < network.factors.size { network.factors[factor].states.size } else { 0 }
}

pub spec fn states_of(network: Network, factor: Int) -> [Size] {
  claim result == range_list(0, state_count(network, factor))

  range_list(0, state_count(network, factor)).map(state => Size(state))
}

// Each of the network's factors is in one of its own states.
pub spec fn World.fits(self, network: Network) -> Bool {
  @states.size == network.factors.size
    and every factor in 0..@states.size { @state(factor) < state_count(network, factor) }
}

// The states of a table's causes, which pick one of its rows.
pub spec fn World.row_label(self, own: Table) -> [Size] { own.causes.map(cause => @state(cause)) }

// The chance that a factor's table gives to its state in this world, as the table has it.
pub spec fn World.entry(self, network: Network, factor: Int) -> Ratio {
  own = network.tables.get(factor) else return Ratio.of(0)
  row = own.rows.get(@row_label(own)) else return Ratio.of(0)
  chance = row.chances.get(@state(factor)) else return Ratio.of(0)
  chance.ratio()
}

// `entry` never has to make up a zero for one of the network's own worlds.
pub proof fn no_entry_is_missing(network: Network, factor: Int, world: World) {
  require world.fits(network), 0 <= factor < network.factors.size

  spec own = network.tables[factor]
  claim own.rows.get(world.row_label(own)) is some(row)
    and row.chances.size == state_count(network, factor)
}

// What forecasts multiply a world's chance by, for each factor and each of its states.
pub spec data Shifts { by_factor: List<List<Ratio>> }

pub spec fn no_shifts() -> Shifts { Shifts { by_factor: [] } }

pub spec fn Shifts.at(self, factor: Int, state: Int) -> Ratio {
  @by_factor.get(factor)?.get(state) else Ratio.of(1)
}

// The product of the first `count` factors' entries and shifts, or 0 if an observation rules the
// world out.
pub spec fn world_chance(
  network: Network,
  seen: [Observation],
  shifts: Shifts,
  world: World,
  count: Int,
) -> Ratio {
  if count <= 0 { return Ratio.of(1) }
  factor = count - 1
  if not allows(seen, factor, world.state(factor)) { return Ratio.of(0) }
  world_chance(network, seen, shifts, world, factor)
    .times(world.entry(network, factor))
    .times(shifts.at(factor, world.state(factor)))
}

// Tries every state of each of the first `count` factors, and adds up those worlds' chances.
pub spec fn sum_of_chances(
  network: Network,
  seen: [Observation],
  shifts: Shifts,
  world: World,
  count: Int,
) -> Ratio {
  if count <= 0 {
    return world_chance(network, seen, shifts, world, network.factors.size)
  }

  factor = count - 1
  Ratio.total(
    states_of(network, factor)
      .map(state => sum_of_chances(network, seen, shifts, world.with_state(factor, state), factor))
  )
}

pub spec fn first_world(network: Network) -> World { World { states: network.factors.map(_ => 0) } }

pub spec fn shifted_chance(network: Network, seen: [Observation], shifts: Shifts) -> Ratio {
  sum_of_chances(network, seen, shifts, first_world(network), network.factors.size)
}

// A state's chance with nothing else observed, and no forecast.
pub spec fn usual_chance(network: Network, factor: Size, state: Size) -> Ratio {
  shifted_chance(network, [exactly(factor, state)], no_shifts())
}

// A state's forecast chance divided by its usual chance, or 1 if its factor has no forecast.
pub spec fn shift(network: Network, forecasts: Map<Size, Row>, factor: Size, state: Size) -> Ratio {
  chance = forecasts.get(factor)?.chances.get(state) else return Ratio.of(1)
  if chance.numerator.value() == 0 { return Ratio.of(0) }
  chance.ratio().over(usual_chance(network, factor, state))
}

pub spec fn shifts_of(network: Network, forecasts: Map<Size, Row>) -> Shifts {
  claim every factor in 0..network.factors.size {
    every state in 0..state_count(network, factor) {
      result.at(factor, state) == shift(network, forecasts, factor, state)
    }
  }

  Shifts {
    by_factor: range_list(0, network.factors.size).map(factor => {
      states_of(network, factor).map(state => shift(network, forecasts, factor, state))
    }),
  }
}

// A forecast gives some chance to a state whose usual chance is 0, so it has no shift.
pub spec fn defies_tables(network: Network, forecasts: Map<Size, Row>) -> Bool {
  any factor, forecast in forecasts {
    any state, chance in forecast.chances {
      chance.numerator.value() > 0 and usual_chance(network, factor, state).part == 0
    }
  }
}

// The chance of making these observations, once the forecasts have shifted every world's chance.
pub spec fn chance_of(network: Network, seen: [Observation], forecasts: Map<Size, Row>) -> Ratio {
  shifted_chance(network, seen, shifts_of(network, forecasts))
}
