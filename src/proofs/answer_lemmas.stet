// The reasons behind spec/guarantees.stet: why shares of the weights are chances, why observations
// have no weight exactly when no world that has them could happen, and why words that are alike get
// the same answer.
import ../compiler { compile }
import ../evidence { Evidence, Observation, exactly }
import ../inputs { Inputs, Weighting, state_weight }
import ../network { Network }
import ../program { Answer, Program }
import ../tables { Row, Table }
import ../spec/guarantees { are_same, could_happen, has_a_chance, is_exact, is_summed }
import ../spec/meaning {
  World, chance_of, defies_tables, first_world, shift, shifts_of, state_count, states_of,
  usual_chance,
}
import ../spec/ratio { Ratio }
import ../spec/wording { includes, is_unknown, say }
import ./comparison_lemmas { are_alike }
import ./forecast_lemmas { computes }
import ./sum_lemmas
import ./weight_lemmas {
  full_scale, match_shifts, sum_of_worlds, table_weight, weight, world_weight,
}

// This is what `compile` and `Program.answer` claim between them.
pub spec fn is_answer(
  network: Network,
  program: Program,
  evidence: Evidence,
  answer: Answer,
) -> Bool {
  computes(program, network)
    and evidence.is_about(network.factors)
    and program.gives(evidence, answer)
}

// The weightings stand for the forecasts, and the answer shares out the weights that they give.
spec fn explain(
  weightings: Map<Size, Weighting>,
  answer: Answer,
  network: Network,
  evidence: Evidence,
) -> Bool {
  inputs = Inputs { seen: evidence.seen, weightings }
  not defies_tables(network, evidence.forecasts)
    and match_shifts(weightings, shifts_of(network, evidence.forecasts), network)
    and answer.shares_out(weight_lemmas.weights_by_state(network, inputs, network.target))
}

pub proof fn answer_is_exact(
  network: Network,
  program: Program,
  evidence: Evidence,
  answer: Answer,
) {
  require is_answer(network, program, evidence, answer)
  claim is_exact(answer, network, evidence)

  forecast_lemmas.answer_shares_out_shifted_weights(network, program, evidence, answer)
  prove every weightings: Map<Size, Weighting> {
    if explain(weightings, answer, network, evidence) { is_exact(answer, network, evidence) }
  } by {
    shares_are_exact(answer, network, evidence, weightings)
  }
}

proof fn shares_are_exact(
  answer: Answer,
  network: Network,
  evidence: Evidence,
  weightings: Map<Size, Weighting>,
) {
  require explain(weightings, answer, network, evidence)
  claim is_exact(answer, network, evidence)

  (seen, forecasts) = (evidence.seen, evidence.forecasts)
  inputs = Inputs { seen, weightings }
  below = chance_of(network, seen, forecasts)
  sum_lemmas.every_state_is_summed(network, inputs, network.target)
  weight_lemmas.weight_is_scaled_chance(network, inputs, shifts_of(network, forecasts))
  if answer is :chances(chances) {
    prove every state, chance in chances {
      outcome = exactly(network.target, state)
      chance.ratio().equals(chance_of(network, seen + [outcome], forecasts).over(below))
    } by {
      both = inputs.seeing(network.target, state)
      share = Ratio { part: weight(network, both), whole: weight(network, inputs) }
      above = chance_of(network, both.seen, forecasts)
      weight_lemmas.weight_is_scaled_chance(network, both, shifts_of(network, forecasts))
      ratio.common_whole_cancels(
        above,
        below,
        share.part,
        share.whole,
        full_scale(network, weightings, network.factors.size),
      )
      ratio.equals_both(chance.ratio(), above.over(below), share)
    }
  }
}

pub proof fn answered_is_summed(
  network: Network,
  program: Program,
  evidence: Evidence,
  answer: Answer,
  factor: Size,
) {
  require is_answer(network, program, evidence, answer)
  require factor < network.factors.size, not defies_tables(network, evidence.forecasts)
  claim is_summed(network, evidence.seen, evidence.forecasts, factor)

  forecast_lemmas.answer_shares_out_shifted_weights(network, program, evidence, answer)
  prove every weightings: Map<Size, Weighting> {
    if match_shifts(weightings, shifts_of(network, evidence.forecasts), network) {
      is_summed(network, evidence.seen, evidence.forecasts, factor)
    }
  } by {
    weights_are_summed(network, evidence.seen, evidence.forecasts, weightings, factor)
  }
}

pub proof fn weights_are_summed(
  network: Network,
  seen: [Observation],
  forecasts: Map<Size, Row>,
  weightings: Map<Size, Weighting>,
  factor: Size,
) {
  require factor < network.factors.size
  require match_shifts(weightings, shifts_of(network, forecasts), network)
  claim is_summed(network, seen, forecasts, factor)

  inputs = Inputs { seen, weightings }
  by_state = states_of(network, factor)
    .map(state => chance_of(network, seen + [exactly(factor, state)], forecasts))
  weights = weight_lemmas.weights_by_state(network, inputs, factor)
  sum_lemmas.every_state_is_summed(network, inputs, factor)
  weight_lemmas.weight_is_scaled_chance(network, inputs, shifts_of(network, forecasts))
  prove every at, term in by_state {
    term.equals(weight_lemmas.unscaled(network, weightings, weights[at]))
  } by {
    weight_lemmas.weight_is_scaled_chance(
      network,
      inputs.seeing(factor, at),
      shifts_of(network, forecasts),
    )
  }

  ratio.total_over_common_whole(
    by_state,
    weights,
    full_scale(network, weightings, network.factors.size),
  )
  ratio.equals_both(
    chance_of(network, seen, forecasts),
    Ratio.total(by_state),
    weight_lemmas.unscaled(network, weightings, weights.sum()),
  )
}

pub proof fn impossible_only_then(
  network: Network,
  program: Program,
  evidence: Evidence,
  answer: Answer,
) {
  require is_answer(network, program, evidence, answer)
  require every observation in evidence.seen { observation.factor < network.factors.size }

  spec is_possible = not defies_tables(network, evidence.forecasts)
    and any world: World { could_happen(network, evidence, world) }
  claim (answer is :impossible) == not is_possible

  forecast_lemmas.answer_shares_out_shifted_weights(network, program, evidence, answer)
  prove every weightings: Map<Size, Weighting> {
    if explain(weightings, answer, network, evidence) { (answer is :impossible) == not is_possible }
  } by {
    sum_lemmas.every_state_is_summed(
      network,
      Inputs { seen: evidence.seen, weightings },
      network.target,
    )
    weight_is_zero_only_then(network, evidence, weightings)
  }
}

proof fn weight_is_zero_only_then(
  network: Network,
  evidence: Evidence,
  weightings: Map<Size, Weighting>,
) {
  require every observation in evidence.seen { observation.factor < network.factors.size }
  require evidence.is_about(network.factors)
  require match_shifts(weightings, shifts_of(network, evidence.forecasts), network)

  spec inputs = Inputs { seen: evidence.seen, weightings }
  claim (weight(network, inputs) == 0)
    == not any world: World { could_happen(network, evidence, world) }

  count = network.factors.size
  prove every world: World {
    if world.fits(network) {
      could_happen(network, evidence, world) == (world_weight(network, inputs, world, count) > 0)
    }
  } by {
    no_term_is_zero(network, inputs, world, count)
    prove every factor in 0..count {
      (state_weight(weightings, factor, world.state(factor)) > 0)
        == is_forecast_to_happen(evidence.forecasts, factor, world.state(factor))
    } by {
      no_forecast_is_lost(network, evidence.forecasts, weightings, factor, world.state(factor))
    }
  }

  prove every world: World {
    if world.fits(network) {
      world_weight(network, inputs, world, count) <= weight(network, inputs)
    }
  } by {
    sum_lemmas.each_world_counts(network, inputs, world, first_world(network), count)
  }

  if not any world: World { could_happen(network, evidence, world) } {
    only_worlds_count(network, inputs, first_world(network), count)
  }
}

spec fn is_forecast_to_happen(forecasts: Map<Size, Row>, factor: Size, state: Size) -> Bool {
  chance = forecasts.get(factor)?.chances.get(state) else return true
  chance.numerator.value() > 0
}

proof fn no_forecast_is_lost(
  network: Network,
  forecasts: Map<Size, Row>,
  weightings: Map<Size, Weighting>,
  factor: Size,
  state: Size,
) {
  require match_shifts(weightings, shifts_of(network, forecasts), network)
  require factor < network.factors.size, state < state_count(network, factor)
  claim (state_weight(weightings, factor, state) > 0)
    == is_forecast_to_happen(forecasts, factor, state)

  forecast_lemmas.usual_chance_is_weight(network, factor, state)
  prove shift(network, forecasts, factor, state)
    .equals(shifts_of(network, forecasts).at(factor, state))
}

proof fn no_term_is_zero(network: Network, inputs: Inputs, world: World, count: Int) {
  require count <= network.tables.size
  claim (world_weight(network, inputs, world, count) > 0) == every factor in 0..count {
    inputs.value(factor, world.state(factor)) > 0
      and has_a_chance(network.tables[factor], factor, world)
  }

  if count > 0 {
    no_term_is_zero(network, inputs, world, count - 1)
    no_chance_is_lost(network.tables[count - 1], count - 1, world)
  }
}

proof fn no_chance_is_lost(own: Table, factor: Int, world: World) {
  claim (table_weight(own, factor, world) > 0) == has_a_chance(own, factor, world)
}

proof fn only_worlds_count(network: Network, inputs: Inputs, start: World, count: Int) {
  require start.fits(network), count <= network.factors.size
  require every world: World {
    if world.fits(network) {
      world_weight(network, inputs, world, network.factors.size) == 0
    }
  }

  claim sum_of_worlds(network, inputs, start, count) == 0

  if count > 0 {
    prove every state in states_of(network, count - 1) {
      sum_of_worlds(network, inputs, start.with_state(count - 1, state), count - 1) == 0
    } by {
      only_worlds_count(network, inputs, start.with_state(count - 1, state), count - 1)
    }
  }
}

pub proof fn lone_forecast_is_kept(
  network: Network,
  evidence: Evidence,
  answer: Answer,
  factor: Size,
) {
  spec forecasts = evidence.forecasts

  require evidence.is_about(network.factors), evidence.seen.size == 0
  require forecasts.has(factor), every other, _ in forecasts { other == factor }
  require not defies_tables(network, forecasts)
  require is_exact(answer, network, evidence), is_summed(network, [], forecasts, factor)

  claim answer is :chances(chances)
    and chance_of(network, [], forecasts).equals(Ratio.of(1))
    and every state, given in forecasts[factor].chances {
      chance_of(network, [exactly(factor, state)], forecasts).equals(given.ratio())
        and (factor != network.target or chances[state].ratio().equals(given.ratio()))
    }

  prove every state, given in forecasts[factor].chances {
    chance_of(network, [exactly(factor, state)], forecasts).equals(given.ratio())
  } by {
    comparison_lemmas.state_gets_its_forecast(network, forecasts, factor, state)
  }

  forecast_totals_one(network, forecasts, factor)
  if answer is :chances(chances) and factor == network.target {
    prove every state, given in forecasts[factor].chances {
      chances[state].ratio().equals(given.ratio())
    } by {
      (above, below) =
        (chance_of(network, [exactly(factor, state)], forecasts), chance_of(network, [], forecasts))
      ratio.over_of_equals(above, below, given.ratio(), Ratio.of(1))
      ratio.equals_both(chances[state].ratio(), given.ratio(), above.over(below))
    }
  }
}

proof fn forecast_totals_one(network: Network, forecasts: Map<Size, Row>, factor: Size) {
  require forecasts.has(factor), forecasts[factor].chances.size == state_count(network, factor)
  require is_summed(network, [], forecasts, factor)
  require every state, given in forecasts[factor].chances {
    chance_of(network, [exactly(factor, state)], forecasts).equals(given.ratio())
  }

  claim chance_of(network, [], forecasts).equals(Ratio.of(1))

  by_state =
    states_of(network, factor).map(state => chance_of(network, [exactly(factor, state)], forecasts))
  given = forecasts[factor].chances.map(chance => chance.ratio())
  ratio.total_of_multiples(by_state, given, Ratio.of(1))
  prove Ratio.total(given) == tables.school_sum(forecasts[factor].chances)
  ratio.equals_both(Ratio.total(by_state), Ratio.of(1), Ratio.total(given))
  ratio.equals_both(chance_of(network, [], forecasts), Ratio.of(1), Ratio.total(by_state))
}

// Each list has all of the other's words, apart from any that say a factor wasn't observed.
pub proof fn same_words_answer_alike(
  network: Network,
  order: [Size],
  words: [Text],
  others: [Text],
  a: Evidence,
  b: Evidence,
) {
  require network.is_elimination_order(order)
  require a.is_about(network.factors), say(words, network.factors, a)
  require b.is_about(network.factors), say(others, network.factors, b)
  require every word in words { others.has(word) or is_unknown(word, network.factors) }
  require every word in others { words.has(word) or is_unknown(word, network.factors) }
  claim if compile(network, order) returns program
      and program.answer(a) returns one
      and program.answer(b) returns other {
    are_same(one, other)
  }

  wording.more_words_say_more(words, others, network.factors, a, b)  // b has all that a says,
  wording.more_words_say_more(others, words, network.factors, b, a)  // and a all that b says.
  same_readings_are_alike(network, a, b)
  alike_answer_alike(network, order, a, b)
}

pub proof fn alike_answer_alike(network: Network, order: [Size], a: Evidence, b: Evidence) {
  require network.is_elimination_order(order),
    a.is_about(network.factors),
    b.is_about(network.factors)
  require defies_tables(network, a.forecasts) == defies_tables(network, b.forecasts)
  require defies_tables(network, a.forecasts) or are_alike(network, a, b)
  claim if compile(network, order) returns program
      and program.answer(a) returns one
      and program.answer(b) returns other {
    are_same(one, other)
  }

  if compile(network, order) returns program
      and program.answer(a) returns one
      and program.answer(b) returns other {
    answer_is_exact(network, program, a, one)
    answer_is_exact(network, program, b, other)
    if not defies_tables(network, a.forecasts) { exact_answers_are_same(network, a, b, one, other) }
  }
}

proof fn exact_answers_are_same(
  network: Network,
  a: Evidence,
  b: Evidence,
  one: Answer,
  other: Answer,
) {
  require is_exact(one, network, a), is_exact(other, network, b), are_alike(network, a, b)
  require not defies_tables(network, a.forecasts), not defies_tables(network, b.forecasts)
  claim are_same(one, other)

  (all_a, all_b) =
    (chance_of(network, a.seen, a.forecasts), chance_of(network, b.seen, b.forecasts))
  comparison_lemmas.alike_have_one_chance(network, a, b, [])
  prove all_a.equals(all_b)
  first = exactly(network.target, 0)
  comparison_lemmas.alike_have_one_chance(network, a, b, [first])
  if one is :chances(chances) {
    ratio.divisor_is_positive(
      chances[0].ratio(),
      chance_of(network, a.seen + [first], a.forecasts),
      all_a,
    )
  }

  if other is :chances(others) {
    ratio.divisor_is_positive(
      others[0].ratio(),
      chance_of(network, b.seen + [first], b.forecasts),
      all_b,
    )
  }

  if one is :chances(chances) and other is :chances(others) {
    prove every state, chance in chances { chance.ratio().equals(others[state].ratio()) } by {
      outcome = exactly(network.target, state)
      part_a = chance_of(network, a.seen + [outcome], a.forecasts)
      part_b = chance_of(network, b.seen + [outcome], b.forecasts)

      // The parts are equal, as the wholes are, and so their quotients are.
      comparison_lemmas.alike_have_one_chance(network, a, b, [outcome])
      ratio.over_of_equals(part_a, all_a, part_b, all_b)
      ratio.equals_both(chance.ratio(), part_b.over(all_b), part_a.over(all_a))
    }
  }
}

proof fn same_readings_are_alike(network: Network, a: Evidence, b: Evidence) {
  require includes(a, b), includes(b, a)
  claim defies_tables(network, a.forecasts) == defies_tables(network, b.forecasts)
  claim are_alike(network, a, b)

  prove every factor in 0..network.factors.size {
    every state in 0..state_count(network, factor) {
      usual_chance(network, factor, state).part == 0
        or shift(network, a.forecasts, factor, state)
          .equals(shift(network, b.forecasts, factor, state))
    }
  } by {
    usual = usual_chance(network, factor, state)
    forecast_lemmas.usual_chance_is_weight(network, factor, state)
    if usual.part != 0
        and a.forecasts.get(factor)?.chances.get(state) is some(one)
        and b.forecasts.get(factor)?.chances.get(state) is some(other) {
      ratio.over_of_equals(one.ratio(), usual, other.ratio(), usual)
    }
  }
}
