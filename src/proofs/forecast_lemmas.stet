// Why a program can answer a forecast without the tables: it knows each state's usual chance, so
// the weightings that it makes are the shifts that define an answer.
import ../evidence { Evidence, exactly }
import ../inputs { Inputs, Weighting, defies, state_weight, weighting_scale }
import ../network { Network }
import ../program { Answer, Program }
import ../tables { Row }
import ../spec/meaning { defies_tables, no_shifts, shift, shifts_of, state_count, usual_chance }
import ../spec/ratio { Ratio }
import ./certainty_lemmas
import ./sum_lemmas
import ./weight_lemmas { scale_of, match_shifts, weight, weights_by_state }

// This is what `compile` claims.
pub spec fn computes(program: Program, network: Network) -> Bool {
  program.factors == network.factors and every inputs: Inputs {
    program.weights(inputs) == weights_by_state(network, inputs, network.target)
  }
}

pub proof fn answer_shares_out_shifted_weights(
  network: Network,
  program: Program,
  evidence: Evidence,
  answer: Answer,
) {
  require computes(program, network), evidence.is_about(network.factors)
  require program.gives(evidence, answer)
  claim if defies_tables(network, evidence.forecasts) {
    answer is :impossible
  } else {
    any weightings: Map<Size, Weighting> {
      match_shifts(weightings, shifts_of(network, evidence.forecasts), network)
        and answer.shares_out(
          weights_by_state(network, Inputs { seen: evidence.seen, weightings }, network.target)
        )
    }
  }

  forecasts = evidence.forecasts
  prove every factor, forecast in forecasts {
    defies(forecast, program.usual(factor)) == any state, chance in forecast.chances {
      chance.numerator.value() > 0 and usual_chance(network, factor, state).part == 0
    }
  } by {
    program_knows_usual_chances(network, program, factor)
  }

  prove every weightings: Map<Size, Weighting> {
    if program.is_weighted(weightings, forecasts) {
      match_shifts(weightings, shifts_of(network, forecasts), network)
    }
  } by {
    weightings_are_shifts(network, program, weightings, forecasts)
  }
}

pub proof fn usual_chance_is_weight(network: Network, factor: Size, state: Size) {
  claim usual_chance(network, factor, state).equals(Ratio {
    part: weight(network, Inputs.of([exactly(factor, state)])),
    whole: scale_of(network, network.factors.size),
  })

  weight_lemmas.weight_is_scaled_chance(network, Inputs.of([exactly(factor, state)]), no_shifts())
}

proof fn program_knows_usual_chances(network: Network, program: Program, factor: Size) {
  require computes(program, network), factor < network.factors.size

  spec usual = program.usual(factor)
  claim usual.size == state_count(network, factor)
  claim every state, part in usual {
    usual_chance(network, factor, state).equals(Ratio { part, whole: usual.sum() })
  }

  prove every state, part in usual {
    part == weight(network, Inputs.of([]).seeing(factor, state))
  } by {
    sum_lemmas.every_state_is_summed(network, Inputs.of([exactly(factor, state)]), network.target)
  }

  prove usual == weights_by_state(network, Inputs.of([]), factor)
  sum_lemmas.every_state_is_summed(network, Inputs.of([]), factor)
  certainty_lemmas.nothing_observed_is_certain(network)
  prove every state, part in usual {
    usual_chance(network, factor, state).equals(Ratio { part, whole: usual.sum() })
  } by {
    usual_chance_is_weight(network, factor, state)
  }
}

proof fn weightings_are_shifts(
  network: Network,
  program: Program,
  weightings: Map<Size, Weighting>,
  forecasts: Map<Size, Row>,
) {
  require computes(program, network), program.is_weighted(weightings, forecasts)
  claim match_shifts(weightings, shifts_of(network, forecasts), network)

  prove every factor in 0..network.factors.size {
    every state in 0..state_count(network, factor) {
      shift(network, forecasts, factor, state).equals(Ratio {
        part: state_weight(weightings, factor, state),
        whole: weighting_scale(weightings, factor),
      })
    }
  } by {
    weighting_is_shift(network, program, weightings, forecasts, factor, state)
  }
}

proof fn weighting_is_shift(
  network: Network,
  program: Program,
  weightings: Map<Size, Weighting>,
  forecasts: Map<Size, Row>,
  factor: Size,
  state: Size,
) {
  require computes(program, network), program.is_weighted(weightings, forecasts)
  require factor < network.factors.size, state < state_count(network, factor)

  spec scaled = Ratio {
    part: state_weight(weightings, factor, state),
    whole: weighting_scale(weightings, factor),
  }

  claim shift(network, forecasts, factor, state).equals(scaled)

  if forecasts.get(factor) is some(forecast) {
    program_knows_usual_chances(network, program, factor)
    usual = program.usual(factor)
    share = Ratio { part: usual[state], whole: usual.sum() }
    prove weightings[factor].follows(forecast, usual)
    chance = forecast.chances[state].ratio()
    if chance.part > 0 {
      ratio.over_of_equals(chance, usual_chance(network, factor, state), chance, share)
      ratio.equals_both(shift(network, forecasts, factor, state), scaled, chance.over(share))
    }
  }
}
