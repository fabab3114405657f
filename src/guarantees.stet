// What a user can rely on, from a network's tables to the answer. Nothing here runs.
//
// These cover the calls that return. `compile`, `Program.answer` and the functions in listing have
// their own claims about when they might not.
part proofs/guarantees

import ./certainty
import ./compiler { compile }
import ./evidence { Evidence, Observation, exactly }
import ./inputs { Inputs, Weighting, state_weight }
import ./listing
import ./meaning {
  World, chance_of, defies_tables, first_world, no_shifts, shift, shifts_of, state_count, states_of,
}
import ./network { Network }
import ./program { Answer, Program }
import ./ratio { Ratio }
import ./scaling { full_scale, stand_for, sum_of_worlds, table_weight, weight, world_weight }
import ./shifting
import ./sums
import ./tables { Row, Table }

// Each chance is exactly P(state and observations) / P(observations), in any elimination order. P
// is the chance that the tables give, once any forecasts have shifted it.
pub proof fn answers_are_exact(network: Network, order: [Size], evidence: Evidence) {
  require network.is_elimination_order(order), evidence.is_about(network.factors)
  claim if compile(network, order) returns program and program.answer(evidence) returns answer {
    is_exact(answer, network, evidence)
  }

  if compile(network, order) returns program and program.answer(evidence) returns answer {
    shifting.answer_shares_out_shifted_weights(network, program, evidence, answer)
    prove every weightings: Map<Size, Weighting> {
      if explain(weightings, answer, network, evidence) { is_exact(answer, network, evidence) }
    } by {
      shares_are_exact(answer, network, evidence, weightings)
    }
  }
}

// The saved text is always accepted, and gives the exact answer with nothing else to go on.
pub proof fn saved_answers_are_exact(network: Network, order: [Size], evidence: Evidence) {
  require network.is_elimination_order(order), evidence.is_about(network.factors)
  claim if compile(network, order) returns program and listing.write(program) returns text {
    listing.parse(text) returns saved and saved == program
  }

  claim if compile(network, order) returns program
      and listing.write(program) returns text
      and listing.parse(text) returns saved
      and saved.answer(evidence) returns answer {
    is_exact(answer, network, evidence)
  }

  answers_are_exact(network, order, evidence)
}

// A saved program with any one byte changed is never read as a program, so it gives no answer.
pub proof fn changed_byte_is_refused(program: Program, file: Str, at: Size, byte: u8) {
  claim if listing.write(program) returns text
      and at < text.size
      and byte != text[at]
      and file == text.bytes.with_item_at(at, byte) {
    not listing.parse(file) returns _
  }

  if listing.write(program) returns text and at < text.size and byte != text[at] {
    listing.change_is_not_intact(text, at, byte)
  }
}

// Nor is one that's cut short anywhere.
pub proof fn cut_program_is_refused(program: Program, file: Str) {
  claim if listing.write(program) returns text
      and file.size < text.size
      and text.starts_with(file) {
    not listing.parse(file) returns _
  }

  if listing.write(program) returns text and file.size < text.size {
    listing.cut_is_not_intact(program, file.size)
  }
}

// A factor that wasn't observed is summed over all of its states.
pub proof fn unobserved_is_summed(network: Network, seen: [Observation], factor: Size) {
  require factor < network.factors.size
  claim is_summed(network, seen, Map(), factor)

  weights_are_summed(network, seen, Map(), Map(), factor)
}

// That's so under any forecasts that get an answer too.
pub proof fn unobserved_is_summed_under_forecasts(
  network: Network,
  order: [Size],
  evidence: Evidence,
  factor: Size,
) {
  require network.is_elimination_order(order), evidence.is_about(network.factors)
  require factor < network.factors.size, not defies_tables(network, evidence.forecasts)
  claim if compile(network, order) returns program and program.answer(evidence) returns _ {
    is_summed(network, evidence.seen, evidence.forecasts, factor)
  }

  if compile(network, order) returns program and program.answer(evidence) returns answer {
    shifting.answer_shares_out_shifted_weights(network, program, evidence, answer)
    prove every weightings: Map<Size, Weighting> {
      if stand_for(weightings, shifts_of(network, evidence.forecasts), network) {
        is_summed(network, evidence.seen, evidence.forecasts, factor)
      }
    } by {
      weights_are_summed(network, evidence.seen, evidence.forecasts, weightings, factor)
    }
  }
}

// The chances of all the worlds total one, so a field that nobody has visited always has an answer.
pub proof fn nothing_observed_is_possible(network: Network, order: [Size]) {
  require network.is_elimination_order(order)
  claim chance_of(network, [], Map()).equals(Ratio.of(1))
  claim if compile(network, order) returns program and program.answer(Evidence {}) returns answer {
    answer is not :impossible
  }

  certainty.nothing_observed_is_certain(network)
  scaling.weight_is_scaled_chance(network, Inputs.of([]), shifts_of(network, Map()))
  answers_are_exact(network, order, Evidence {})
}

// Nobody is told that a field which could exist is impossible, or given chances for one that can't.
pub proof fn impossible_when_no_world_fits(network: Network, order: [Size], evidence: Evidence) {
  require network.is_elimination_order(order), evidence.is_about(network.factors)
  require every observation in evidence.seen { observation.factor < network.factors.size }

  spec is_possible = not defies_tables(network, evidence.forecasts)
    and any world: World { could_happen(network, evidence, world) }
  claim if compile(network, order) returns program and program.answer(evidence) returns answer {
    (answer is :impossible) == not is_possible
  }

  if compile(network, order) returns program and program.answer(evidence) returns answer {
    shifting.answer_shares_out_shifted_weights(network, program, evidence, answer)
    prove every weightings: Map<Size, Weighting> {
      if explain(weightings, answer, network, evidence) {
        (answer is :impossible) == not is_possible
      }
    } by {
      sums.every_state_is_summed(
        network,
        Inputs { seen: evidence.seen, weightings },
        network.target,
      )
      weight_is_zero_only_then(network, evidence, weightings)
    }
  }
}

pub spec fn is_exact(answer: Answer, network: Network, evidence: Evidence) -> Bool {
  (seen, forecasts) = (evidence.seen, evidence.forecasts)
  if defies_tables(network, forecasts) { return answer is :impossible }
  all = chance_of(network, seen, forecasts)
  :chances(chances) = answer else return all.equals(Ratio.of(0))
  chances.size == state_count(network, network.target) and every state, chance in chances {
    outcome = exactly(network.target, state)
    chance.ratio().equals(chance_of(network, seen + [outcome], forecasts).over(all))
  }
}

pub spec fn is_summed(
  network: Network,
  seen: [Observation],
  forecasts: Map<Size, Row>,
  factor: Size,
) -> Bool {
  by_state = states_of(network, factor)
    .map(state => chance_of(network, seen + [exactly(factor, state)], forecasts))
  chance_of(network, seen, forecasts).equals(Ratio.total(by_state))
}

// The world has all that was observed, and every forecast and every table gives it some chance.
pub spec fn could_happen(network: Network, evidence: Evidence, world: World) -> Bool {
  world.fits(network)
    and (every observation in evidence.seen {
      observation.states.has(world.state(observation.factor))
    })
    and (every factor, forecast in evidence.forecasts {
      forecast.chances.get(world.state(factor)) is some(chance) and chance.numerator.value() > 0
    })
    and every factor, own in network.tables { has_a_chance(own, factor, world) }
}

spec fn has_a_chance(own: Table, factor: Int, world: World) -> Bool {
  own.rows.get(world.row_label(own)) is some(row)
    and row.chances.get(world.state(factor)) is some(chance)
    and chance.numerator.value() > 0
}
