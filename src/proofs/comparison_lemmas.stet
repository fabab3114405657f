// Why a forecast alone comes out as given, and why words that say nothing new change no answer.
// Both compare two ways of giving each world a chance.
import ../evidence { Evidence, Observation, allows, exactly }
import ../factors { Outcome }
import ../inputs { Inputs }
import ../network { Network }
import ../tables { Row }
import ../spec/meaning {
  Shifts, World, chance_of, defies_tables, first_world, no_shifts, shift, shifts_of, state_count,
  states_of, sum_of_chances, usual_chance, world_chance,
}
import ../spec/ratio { Ratio }
import ./forecast_lemmas
import ./sum_lemmas { PartialSum }
import ./weight_lemmas { world_weight }

// Some observations and shifts, which give each world a chance.
spec data View { seen: List<Observation>, shifts: Shifts }

spec fn View.chance(self, network: Network, world: World, count: Int) -> Ratio {
  world_chance(network, @seen, @shifts, world, count)
}

spec fn View.sum(self, network: Network, world: World, count: Int) -> Ratio {
  sum_of_chances(network, @seen, @shifts, world, count)
}

// If each world's chance is multiplied by the same number, so is their total.
proof fn sums_are_proportional(
  network: Network,
  a: View,
  b: View,
  multiplier: Ratio,
  start: World,
  count: Int,
) {
  require start.fits(network), count <= network.factors.size, multiplier.whole > 0
  require every world: World {
    if world.fits(network) {
      a.chance(network, world, network.factors.size)
        .equals(multiplier.times(b.chance(network, world, network.factors.size)))
    }
  }

  claim a.sum(network, start, count).equals(multiplier.times(b.sum(network, start, count)))

  if count > 0 {
    factor = count - 1
    states = states_of(network, factor)
    terms = states.map(state => a.sum(network, start.with_state(factor, state), factor))
    others = states.map(state => b.sum(network, start.with_state(factor, state), factor))
    prove every at, term in terms { term.equals(multiplier.times(others[at])) } by {
      sums_are_proportional(network, a, b, multiplier, start.with_state(factor, states[at]), factor)
    }

    ratio.total_of_multiples(terms, others, multiplier)
  }
}

pub proof fn state_gets_its_forecast(
  network: Network,
  forecasts: Map<Size, Row>,
  factor: Size,
  state: Size,
) {
  require factor < network.factors.size, state < state_count(network, factor)
  require forecasts.has(factor), every other, _ in forecasts { other == factor }
  require state < forecasts[factor].chances.size, not defies_tables(network, forecasts)
  claim chance_of(network, [exactly(factor, state)], forecasts)
    .equals(forecasts[factor].chances[state].ratio())

  count = network.factors.size
  shifted = View { seen: [exactly(factor, state)], shifts: shifts_of(network, forecasts) }
  usual = View { ..shifted, shifts: no_shifts() }
  multiplier = shift(network, forecasts, factor, state)
  shifts_are_numbers(network, forecasts, factor, state)
  prove every world: World {
    if world.fits(network) {
      shifted.chance(network, world, count)
        .equals(multiplier.times(usual.chance(network, world, count)))
    }
  } by {
    one_shift_applies(network, shifted, factor, state, world, count)
  }

  sums_are_proportional(network, shifted, usual, multiplier, first_world(network), count)
  chance = forecasts[factor].chances[state].ratio()
  prove chance.equals(multiplier.times(usual_chance(network, factor, state)))
  ratio.equals_both(
    chance_of(network, shifted.seen, forecasts),
    chance,
    multiplier.times(usual_chance(network, factor, state)),
  )
}

pub proof fn all_shifts_are_numbers(network: Network, forecasts: Map<Size, Row>) {
  claim if not defies_tables(network, forecasts) {
    every factor in 0..network.factors.size {
      every state in 0..state_count(network, factor) {
        shift(network, forecasts, factor, state).whole > 0
      }
    }
  } by {
    prove every factor in 0..network.factors.size {
      every state in 0..state_count(network, factor) {
        shift(network, forecasts, factor, state).whole > 0
      }
    } by {
      shifts_are_numbers(network, forecasts, factor, state)
    }
  }
}

proof fn shifts_are_numbers(
  network: Network,
  forecasts: Map<Size, Row>,
  factor: Size,
  state: Size,
) {
  require not defies_tables(network, forecasts)
  claim shift(network, forecasts, factor, state).whole > 0

  forecast_lemmas.usual_chance_is_weight(network, factor, state)
}

proof fn one_shift_applies(
  network: Network,
  view: View,
  factor: Size,
  state: Size,
  world: World,
  count: Int,
) {
  require world.fits(network), count <= network.factors.size
  require view.seen == [exactly(factor, state)], view.shifts.at(factor, state).whole > 0
  require every other in 0..count {
    other == factor or view.shifts.at(other, world.state(other)) == Ratio.of(1)
  }

  spec multiplier = if factor < count { view.shifts.at(factor, state) } else { Ratio.of(1) }
  claim view.chance(network, world, count)
    .equals(multiplier.times(world_chance(network, view.seen, no_shifts(), world, count)))

  if count > 0 {
    one_shift_applies(network, view, factor, state, world, count - 1)
    prove world.entry(network, count - 1).whole > 0
    prove allows(view.seen, count - 1, world.state(count - 1))
      == (count - 1 != factor or world.state(factor) == state)
  }
}

// The two rule out the same states, and shift alike each state that usually has some chance.
pub spec fn are_alike(network: Network, a: Evidence, b: Evidence) -> Bool {
  every factor in 0..network.factors.size {
    every state in 0..state_count(network, factor) {
      allows(a.seen, factor, state) == allows(b.seen, factor, state)
        and (usual_chance(network, factor, state).part == 0
          or shift(network, a.forecasts, factor, state)
            .equals(shift(network, b.forecasts, factor, state)))
    }
  }
}

pub proof fn alike_have_one_chance(
  network: Network,
  a: Evidence,
  b: Evidence,
  more: [Observation],
) {
  require are_alike(network, a, b)
  require not defies_tables(network, a.forecasts), not defies_tables(network, b.forecasts)
  claim chance_of(network, a.seen + more, a.forecasts)
    .equals(chance_of(network, b.seen + more, b.forecasts))

  count = network.factors.size
  one = View { seen: a.seen + more, shifts: shifts_of(network, a.forecasts) }
  other = View { seen: b.seen + more, shifts: shifts_of(network, b.forecasts) }
  prove every world: World {
    if world.fits(network) {
      one.chance(network, world, count)
        .equals(Ratio.of(1).times(other.chance(network, world, count)))
    }
  } by {
    prove every factor in 0..count {
      one.shifts.at(factor, world.state(factor)).whole > 0
        and other.shifts.at(factor, world.state(factor)).whole > 0
    }

    if world_weight(network, Inputs.of([]), world, count) == 0 {
      no_chance_stays_none(network, one, world, count)
      no_chance_stays_none(network, other, world, count)
    } else {
      prove every factor in 0..count {
        usual_chance(network, factor, world.state(factor)).part != 0
      } by {
        its_states_have_a_chance(network, world, factor)
      }

      products_are_alike(network, one, other, world, count)
    }
  }

  sums_are_proportional(network, one, other, Ratio.of(1), first_world(network), count)
}

proof fn no_chance_stays_none(network: Network, view: View, world: World, count: Int) {
  require count <= network.factors.size
  require every factor in 0..count { view.shifts.at(factor, world.state(factor)).whole > 0 }
  claim view.chance(network, world, count).whole > 0
  claim if world_weight(network, Inputs.of([]), world, count) == 0 {
    view.chance(network, world, count).part == 0
  }

  if count > 0 {
    no_chance_stays_none(network, view, world, count - 1)
    weight_lemmas.entry_is_exact(network, count - 1, world)
  }
}

proof fn its_states_have_a_chance(network: Network, world: World, factor: Size) {
  require world.fits(network), factor < network.factors.size
  require world_weight(network, Inputs.of([]), world, network.factors.size) > 0
  claim usual_chance(network, factor, world.state(factor)).part > 0

  (count, state) = (network.factors.size, world.state(factor))
  sum_lemmas.keeps_one_world(
    PartialSum { network, inputs: Inputs.of([]), gone: [] },
    Outcome { factor, state },
    count,
    world,
  )
  sum_lemmas.each_world_counts(
    network,
    Inputs.of([]).seeing(factor, state),
    world,
    first_world(network),
    count,
  )
  forecast_lemmas.usual_chance_is_weight(network, factor, state)
}

proof fn products_are_alike(network: Network, a: View, b: View, world: World, count: Int) {
  require every factor in 0..count {
    state = world.state(factor)
    allows(a.seen, factor, state) == allows(b.seen, factor, state)
      and a.shifts.at(factor, state).equals(b.shifts.at(factor, state))
  }

  claim a.chance(network, world, count).equals(b.chance(network, world, count))

  if count > 0 {
    factor = count - 1
    (one, other) = (a.chance(network, world, factor), b.chance(network, world, factor))
    (entry, state) = (world.entry(network, factor), world.state(factor))
    products_are_alike(network, a, b, world, factor)
    ratio.times_of_equals(
      one.times(entry),
      a.shifts.at(factor, state),
      other.times(entry),
      b.shifts.at(factor, state),
    )
  }
}
