// Facts about sums over worlds. The main one is that the factors can be summed in any order.
import ../factors { Outcome }
import ../inputs { Inputs }
import ../network { Network }
import ../spec/meaning { World, first_world, state_count, states_of }
import ./weight_lemmas { sum_of_worlds, weight, weights_by_state, world_weight }

// Leaving a factor unobserved is the same as adding up what each of its states would give.
pub proof fn every_state_is_summed(network: Network, inputs: Inputs, factor: Size) {
  require factor < network.factors.size
  claim weight(network, inputs) == weights_by_state(network, inputs, factor).sum()

  all = range_list(0, network.factors.size)
  sum = PartialSum { network, inputs, gone: all.filter(other => other != factor) }
  last_factor(sum, factor)
  prove every state in states_of(network, factor) {
    weight(network, inputs.seeing(factor, state))
      == sum.at(first_world(network).with_state(factor, state))
  } by {
    last_factor_observed(sum, Outcome { factor, state })
  }
}

// A world's weight, summed over the states of just the factors that are `gone`.
pub spec data PartialSum { network: Network, inputs: Inputs, gone: List<Int> }

pub spec fn PartialSum.at(self, world: World) -> Int { @below(@network.factors.size, world) }

pub spec fn PartialSum.below(self, count: Int, world: World) -> Int {
  if count <= 0 {
    return world_weight(@network, @inputs, world, @network.factors.size)
  }

  factor = count - 1
  if not @gone.has(factor) { return @below(factor, world) }
  states_of(@network, factor).sum(state => @below(factor, world.with_state(factor, state)))
}

pub spec fn PartialSum.over(self, factor: Int) -> PartialSum {
  PartialSum { ..self, gone: @gone + [factor] }
}

spec fn PartialSum.seeing(self, more: Outcome) -> PartialSum {
  PartialSum { ..self, inputs: @inputs.seeing(more.factor, more.state) }
}

pub spec fn PartialSum.lacks_only(self, factor: Int) -> Bool {
  0 <= factor < @network.factors.size
    and every other in 0..@network.factors.size { @gone.has(other) == (other != factor) }
}

// Any factor can be the one that's summed last.
pub proof fn one_more_gone(sum: PartialSum, factor: Int, world: World) {
  require 0 <= factor < sum.network.factors.size, not sum.gone.has(factor)
  claim sum.over(factor).at(world)
    == states_of(sum.network, factor).sum(state => sum.at(world.with_state(factor, state)))

  moves_outward(sum, factor, sum.network.factors.size, world)
}

proof fn moves_outward(sum: PartialSum, factor: Int, count: Int, world: World) {
  require 0 <= factor < count, not sum.gone.has(factor)
  decreases count

  spec states = states_of(sum.network, factor)
  claim sum.over(factor).below(count, world)
    == states.sum(state => sum.below(count, world.with_state(factor, state)))

  outer = count - 1
  if outer == factor {
    prove every state in states {
      next = world.with_state(factor, state)
      sum.over(factor).below(factor, next) == sum.below(count, next)
    } by {
      not_reached(sum, factor, factor, world.with_state(factor, state))
    }
  } else if not sum.gone.has(outer) {
    moves_outward(sum, factor, outer, world)
  } else {
    rows = states_of(sum.network, outer)
    prove every row in rows {
      next = world.with_state(outer, row)
      sum.over(factor).below(outer, next) == sum.across(outer, next, factor, states)
    } by {
      moves_outward(sum, factor, outer, world.with_state(outer, row))
    }

    prove every state in states {
      next = world.with_state(factor, state)
      sum.below(count, next) == sum.across(outer, next, outer, rows)
    }

    sums_swap(sum, world, outer, rows, factor, states)
  }
}

spec fn PartialSum.across(self, count: Int, world: World, factor: Int, states: [Size]) -> Int {
  states.sum(state => @below(count, world.with_state(factor, state)))
}

proof fn sums_swap(sum: PartialSum, world: World, a: Int, rows: [Size], b: Int, columns: [Size]) {
  require a != b
  claim rows.sum(row => sum.across(a, world.with_state(a, row), b, columns))
    == columns.sum(column => sum.across(a, world.with_state(b, column), a, rows))

  if rows.last() is some(row) {
    earlier = rows[..rows.size - 1]
    sums_swap(sum, world, a, earlier, b, columns)
    prove every column in columns {
      world.with_state(a, row).with_state(b, column)
        == world.with_state(b, column).with_state(a, row)
    }
  }
}

proof fn not_reached(sum: PartialSum, factor: Int, count: Int, world: World) {
  require count <= factor
  claim sum.over(factor).below(count, world) == sum.below(count, world)

  if count > 0 {
    prove every state in states_of(sum.network, count - 1) {
      next = world.with_state(count - 1, state)
      sum.over(factor).below(count - 1, next) == sum.below(count - 1, next)
    } by {
      not_reached(sum, factor, count - 1, world.with_state(count - 1, state))
    }
  }
}

pub proof fn none_gone(sum: PartialSum, count: Int, world: World) {
  require sum.gone.size == 0
  claim sum.below(count, world)
    == world_weight(sum.network, sum.inputs, world, sum.network.factors.size)
}

pub proof fn all_gone(sum: PartialSum, count: Int, world: World) {
  require every factor in 0..count { sum.gone.has(factor) }
  claim sum.below(count, world) == sum_of_worlds(sum.network, sum.inputs, world, count)

  if count > 0 {
    prove every state in states_of(sum.network, count - 1) {
      next = world.with_state(count - 1, state)
      sum.below(count - 1, next) == sum_of_worlds(sum.network, sum.inputs, next, count - 1)
    } by {
      all_gone(sum, count - 1, world.with_state(count - 1, state))
    }
  }
}

proof fn last_factor(sum: PartialSum, factor: Int) {
  require sum.lacks_only(factor)

  spec start = first_world(sum.network)
  claim weight(sum.network, sum.inputs)
    == states_of(sum.network, factor).sum(state => sum.at(start.with_state(factor, state)))

  one_more_gone(sum, factor, start)
  all_gone(sum.over(factor), sum.network.factors.size, start)
}

// Observing a factor's state is the same as fixing it and summing over all the other factors.
pub proof fn last_factor_observed(sum: PartialSum, more: Outcome) {
  require sum.lacks_only(more.factor), more.state < state_count(sum.network, more.factor)

  spec start = first_world(sum.network)
  claim weight(sum.network, sum.inputs.seeing(more.factor, more.state))
    == sum.at(start.with_state(more.factor, more.state))

  last_factor(sum.seeing(more), more.factor)
  states = states_of(sum.network, more.factor)
  prove every state in states {
    next = start.with_state(more.factor, state)
    sum.seeing(more).at(next) == if state == more.state { sum.at(next) } else { 0 }
  } by {
    keeps_one_state(sum, more, sum.network.factors.size, start.with_state(more.factor, state))
  }

  sum_differs_at(
    states,
    more.state,
    state => sum.seeing(more).at(start.with_state(more.factor, state)),
    _ => 0,
  )
}

proof fn keeps_one_state(sum: PartialSum, more: Outcome, count: Int, world: World) {
  require more.factor < sum.network.factors.size, not sum.gone.has(more.factor)

  spec is_kept = world.state(more.factor) == more.state
  claim sum.seeing(more).below(count, world) == if is_kept { sum.below(count, world) } else { 0 }

  if count <= 0 {
    keeps_one_world(sum, more, sum.network.factors.size, world)
  } else if sum.gone.has(count - 1) {
    prove every state in states_of(sum.network, count - 1) {
      next = world.with_state(count - 1, state)
      sum.seeing(more).below(count - 1, next)
        == if is_kept { sum.below(count - 1, next) } else { 0 }
    } by {
      keeps_one_state(sum, more, count - 1, world.with_state(count - 1, state))
    }
  } else {
    keeps_one_state(sum, more, count - 1, world)
  }
}

pub proof fn keeps_one_world(sum: PartialSum, more: Outcome, count: Int, world: World) {
  spec is_kept = count <= more.factor or world.state(more.factor) == more.state
  claim world_weight(sum.network, sum.inputs.seeing(more.factor, more.state), world, count)
    == if is_kept { world_weight(sum.network, sum.inputs, world, count) } else { 0 }
}

pub proof fn each_world_counts(
  network: Network,
  inputs: Inputs,
  goal: World,
  start: World,
  count: Int,
) {
  require goal.fits(network), start.states.size == goal.states.size, 0 <= count <= goal.states.size
  require every factor in count..goal.states.size { start.states[factor] == goal.states[factor] }
  claim world_weight(network, inputs, goal, network.factors.size)
    <= sum_of_worlds(network, inputs, start, count)

  if count > 0 {
    factor = count - 1
    each_world_counts(network, inputs, goal, start.with_state(factor, goal.state(factor)), factor)
    prove states_of(network, factor)[goal.state(factor)] == goal.state(factor)
  }
}
