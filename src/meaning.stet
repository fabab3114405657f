// What a network's tables mean, for claims to use. This is the textbook definition, which visits
// every world, and knows nothing of elimination.
import ./factors { Observation, allows }
import ./network { Network }
import ./tables { Table }

// One way that things could be: a state for each factor.
pub spec data World { states: List<Size> }

pub spec fn World.state(self, factor: Int) -> Size { @states.get(factor) else 0 }

pub spec fn World.with_state(self, factor: Int, state: Size) -> World {
  claim result.states.size == @states.size

  if 0 <= factor < @states.size {
    World { states: @states.with_item_at(factor, state) }
  } else {
    self
  }
}

pub spec fn state_count(network: Network, factor: Int) -> Size {
  if 0 <= factor < network.factors.size { network.factors[factor].states.size } else { 0 }
}

pub spec fn states_of(network: Network, factor: Int) -> [Size] {
  claim result == range_list(0, state_count(network, factor))

  range_list(0, state_count(network, factor)).map(state => Size(state))
}

// Each of the network's factors is in one of its own states.
pub spec fn World.fits(self, network: Network) -> Bool {
  @states.size == network.factors.size
    and every factor in 0..@states.size { @state(factor) < state_count(network, factor) }
}

// The states of a table's causes, which pick one of its rows.
pub spec fn World.row_label(self, own: Table) -> [Size] { own.causes.map(cause => @state(cause)) }

// The chance that a factor's table gives to its state in this world, times the table's scale.
pub spec fn table_weight(own: Table, factor: Int, world: World) -> Int {
  claim result >= 0

  row = own.rows.get(world.row_label(own)) else return 0
  chance = row.chances.get(world.state(factor)) else return 0
  chance.numerator.value() * own.scale.value() / chance.denominator.value()
}

// The product of the first `count` tables' weights, or 0 if an observation rules the world out.
pub spec fn world_weight(network: Network, seen: [Observation], world: World, count: Int) -> Int {
  claim result >= 0

  if count <= 0 { return 1 }
  factor = count - 1
  own = network.tables.get(factor) else return 0
  if not allows(seen, factor, world.state(factor)) { return 0 }
  world_weight(network, seen, world, factor) * table_weight(own, factor, world)
}

// Tries every state of each of the first `count` factors, and adds up those worlds' weights.
pub spec fn sum_of_worlds(network: Network, seen: [Observation], world: World, count: Int) -> Int {
  claim result >= 0

  if count <= 0 {
    return world_weight(network, seen, world, network.factors.size)
  }

  factor = count - 1
  states_of(network, factor)
    .sum(state => sum_of_worlds(network, seen, world.with_state(factor, state), factor))
}

pub spec fn first_world(network: Network) -> World { World { states: network.factors.map(_ => 0) } }

// The chance of making these observations, times every table's scale.
pub spec fn weight(network: Network, seen: [Observation]) -> Int {
  sum_of_worlds(network, seen, first_world(network), network.factors.size)
}

// The weight of the observations together with each state of a factor, in turn.
pub spec fn weights_by_state(network: Network, seen: [Observation], factor: Size) -> [Int] {
  states_of(network, factor).map(state => weight(network, seen + [Observation { factor, state }]))
}
