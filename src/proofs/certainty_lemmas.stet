// Why the chances of all the worlds total one. No table depends on the last factor but its own, so
// summing that factor leaves a whole row, which totals one. The one before it goes next, and so on.
import ../inputs { Inputs }
import ../network { Network }
import ../tables { school_sum }
import ../spec/meaning { World, first_world, states_of }
import ../spec/ratio { Ratio }
import ./sum_lemmas { PartialSum }
import ./weight_lemmas { scale_of, table_weight, weight, world_weight }

pub proof fn nothing_observed_is_certain(network: Network) {
  claim weight(network, Inputs.of([])) == scale_of(network, network.factors.size)

  sum = summed_from(network, 0)
  later_factors_cancel(network, 0, first_world(network))
  sum_lemmas.all_gone(sum, network.factors.size, first_world(network))
}

// The sum over the factors from `first` on, with nothing observed.
spec fn summed_from(network: Network, first: Int) -> PartialSum {
  decreases network.factors.size - first
  claim identical(result.network, network) and identical(result.inputs, Inputs.of([]))
  claim every factor in 0..network.factors.size { result.gone.has(factor) == (factor >= first) }

  if first >= network.factors.size {
    return PartialSum { network, inputs: Inputs.of([]), gone: [] }
  }

  summed_from(network, first + 1).over(first)
}

// The product of the tables' scales from `first` on.
spec fn scale_from(network: Network, first: Int) -> Int {
  require 0 <= first <= network.tables.size
  decreases network.tables.size - first
  claim scale_of(network, first) * result == scale_of(network, network.tables.size)

  own = network.tables.get(first) else return 1
  own.scale.value() * scale_from(network, first + 1)
}

proof fn later_factors_cancel(network: Network, first: Int, world: World) {
  require 0 <= first <= network.factors.size, world.fits(network)
  decreases network.factors.size - first
  claim summed_from(network, first).at(world)
    == world_weight(network, Inputs.of([]), world, first) * scale_from(network, first)

  if first == network.factors.size {
    prove summed_from(network, first).gone.size == 0
    sum_lemmas.none_gone(summed_from(network, first), first, world)
  } else {
    (own, later) = (network.tables[first], summed_from(network, first + 1))
    others = world_weight(network, Inputs.of([]), world, first) * scale_from(network, first + 1)
    sum_lemmas.one_more_gone(later, first, world)
    prove every state in states_of(network, first) {
      next = world.with_state(first, state)
      later.at(next) == others * table_weight(own, first, next)
    } by {
      later_factors_cancel(network, first + 1, world.with_state(first, state))
      ignores_later_factor(network, world, first, first, state)
    }

    sum_scaled(
      states_of(network, first),
      others,
      state => table_weight(own, first, world.with_state(first, state)),
      state => later.at(world.with_state(first, state)),
    )
    row_totals_scale(network, first, world)
  }
}

proof fn ignores_later_factor(
  network: Network,
  world: World,
  count: Int,
  factor: Int,
  state: Size,
) {
  require count <= factor < network.factors.size
  claim world_weight(network, Inputs.of([]), world.with_state(factor, state), count)
    == world_weight(network, Inputs.of([]), world, count)

  if count > 0 {
    own = network.tables[count - 1]
    ignores_later_factor(network, world, count - 1, factor, state)
    prove world.with_state(factor, state).row_label(own) == world.row_label(own)
  }
}

proof fn row_totals_scale(network: Network, factor: Int, world: World) {
  require 0 <= factor < network.factors.size, world.fits(network)

  spec own = network.tables[factor]
  claim states_of(network, factor)
      .sum(state => table_weight(own, factor, world.with_state(factor, state)))
    == own.scale.value()

  meaning.no_entry_is_missing(network, factor, world)
  states = states_of(network, factor)
  chances = own.rows[world.row_label(own)].chances
  terms = chances.map(chance => chance.ratio())
  parts = states.map(state => table_weight(own, factor, world.with_state(factor, state)))
  prove every at, term in terms {
    term.equals(Ratio { part: parts[at], whole: own.scale.value() })
  } by {
    next = world.with_state(factor, states[at])
    prove next.row_label(own) == world.row_label(own)
    weight_lemmas.entry_is_exact(network, factor, next)
  }

  ratio.total_over_common_whole(terms, parts, own.scale.value())
  prove Ratio.total(terms) == school_sum(chances)
}
