// What a user can rely on, from a network's tables to the answer. Nothing here runs.
//
// In each guarantee, the `require` lines say when it applies, and the `claim` is the promise. What
// follows those only points the prover to the reasons, which are in src/proofs/.
//
// These cover the calls that return. `compile`, `Program.answer` and the functions in listing have
// their own claims about when they might not.
import ../compiler { compile }
import ../evidence { Evidence, Observation, exactly, parse_evidence, unknown_is_no_obstacle }
import ../factors { Factor, have_distinct_names }
import ../inputs { Inputs }
import ../listing
import ../network { Network }
import ../program { Answer, Program }
import ../tables { Row, Table }
import ../proofs/answer_lemmas
import ../proofs/certainty_lemmas
import ../proofs/comparison_lemmas
import ../proofs/weight_lemmas
import ./meaning {
  World, chance_of, defies_tables, shifts_of, state_count, states_of, usual_chance,
}
import ./ratio { Ratio }
import ./wording { is_list, is_unknown }

// Each chance is exactly P(state and observations) / P(observations). P is the chance that the
// tables give, once any forecasts have shifted it, as meaning.stet defines it.
pub spec fn is_exact(answer: Answer, network: Network, evidence: Evidence) -> Bool {
  (seen, forecasts) = (evidence.seen, evidence.forecasts)
  if defies_tables(network, forecasts) { return answer is :impossible }
  all = chance_of(network, seen, forecasts)
  :chances(chances) = answer else return all.equals(Ratio.of(0))
  chances.size == state_count(network, network.target) and every state, chance in chances {
    outcome = exactly(network.target, state)
    chance.ratio().equals(chance_of(network, seen + [outcome], forecasts).over(all))
  }
}

// Every answer is exact, in any elimination order.
pub proof fn answers_are_exact(network: Network, order: [Size], evidence: Evidence) {
  require network.is_elimination_order(order), evidence.is_about(network.factors)
  claim if compile(network, order) returns program and program.answer(evidence) returns answer {
    is_exact(answer, network, evidence)
  }

  if compile(network, order) returns program and program.answer(evidence) returns answer {
    answer_lemmas.answer_is_exact(network, program, evidence, answer)
  }
}

// The saved text is always accepted, and gives the exact answer with nothing else to go on.
pub proof fn saved_answers_are_exact(network: Network, order: [Size], evidence: Evidence) {
  require network.is_elimination_order(order), evidence.is_about(network.factors)
  claim if compile(network, order) returns program and listing.write(program) returns text {
    listing.parse(text) returns saved and saved == program
  }

  claim if compile(network, order) returns program
      and listing.write(program) returns text
      and listing.parse(text) returns saved
      and saved.answer(evidence) returns answer {
    is_exact(answer, network, evidence)
  }

  answers_are_exact(network, order, evidence)
}

// A saved program with any one byte changed is never read as a program, so it gives no answer.
pub proof fn changed_byte_is_refused(program: Program, file: Str, at: Size, byte: u8) {
  claim if listing.write(program) returns text
      and at < text.size
      and byte != text[at]
      and file == text.bytes.with_item_at(at, byte) {
    not listing.parse(file) returns _
  }

  if listing.write(program) returns text and at < text.size and byte != text[at] {
    listing.change_is_not_intact(text, at, byte)
  }
}

// Nor is one that's cut short anywhere.
pub proof fn cut_program_is_refused(program: Program, file: Str) {
  claim if listing.write(program) returns text
      and file.size < text.size
      and text.starts_with(file) {
    not listing.parse(file) returns _
  }

  if listing.write(program) returns text and file.size < text.size {
    listing.cut_is_not_intact(program, file.size)
  }
}

// The observations' chance is the total of their chances with each of the factor's states.
pub spec fn is_summed(
  network: Network,
  seen: [Observation],
  forecasts: Map<Size, Row>,
  factor: Size,
) -> Bool {
  by_state = states_of(network, factor)
    .map(state => chance_of(network, seen + [exactly(factor, state)], forecasts))
  chance_of(network, seen, forecasts).equals(Ratio.total(by_state))
}

// A factor that wasn't observed is summed over all of its states.
pub proof fn unobserved_is_summed(network: Network, seen: [Observation], factor: Size) {
  require factor < network.factors.size
  claim is_summed(network, seen, Map(), factor)

  answer_lemmas.weights_are_summed(network, seen, Map(), Map(), factor)
}

// That's so under any forecasts that get an answer too.
pub proof fn unobserved_is_summed_under_forecasts(
  network: Network,
  order: [Size],
  evidence: Evidence,
  factor: Size,
) {
  require network.is_elimination_order(order), evidence.is_about(network.factors)
  require factor < network.factors.size, not defies_tables(network, evidence.forecasts)
  claim if compile(network, order) returns program and program.answer(evidence) returns _ {
    is_summed(network, evidence.seen, evidence.forecasts, factor)
  }

  if compile(network, order) returns program and program.answer(evidence) returns answer {
    answer_lemmas.answered_is_summed(network, program, evidence, answer, factor)
  }
}

// The chances of all the worlds total one, so a field that nobody has visited always has an answer.
pub proof fn nothing_observed_is_possible(network: Network, order: [Size]) {
  require network.is_elimination_order(order)
  claim chance_of(network, [], Map()).equals(Ratio.of(1))
  claim if compile(network, order) returns program and program.answer(Evidence {}) returns answer {
    answer is not :impossible
  }

  certainty_lemmas.nothing_observed_is_certain(network)
  weight_lemmas.weight_is_scaled_chance(network, Inputs.of([]), shifts_of(network, Map()))
  answers_are_exact(network, order, Evidence {})
}

// The world has all that was observed, and every forecast and every table gives it some chance.
pub spec fn could_happen(network: Network, evidence: Evidence, world: World) -> Bool {
  world.fits(network)
    and (every observation in evidence.seen {
      observation.states.has(world.state(observation.factor))
    })
    and (every factor, forecast in evidence.forecasts {
      forecast.chances.get(world.state(factor)) is some(chance) and chance.numerator.value() > 0
    })
    and every factor, own in network.tables { has_a_chance(own, factor, world) }
}

pub spec fn has_a_chance(own: Table, factor: Int, world: World) -> Bool {
  own.rows.get(world.row_label(own)) is some(row)
    and row.chances.get(world.state(factor)) is some(chance)
    and chance.numerator.value() > 0
}

// Nobody is told that a field which could exist is impossible, or given chances for one that can't.
pub proof fn impossible_when_no_world_fits(network: Network, order: [Size], evidence: Evidence) {
  require network.is_elimination_order(order), evidence.is_about(network.factors)
  require every observation in evidence.seen { observation.factor < network.factors.size }

  spec is_possible = not defies_tables(network, evidence.forecasts)
    and any world: World { could_happen(network, evidence, world) }
  claim if compile(network, order) returns program and program.answer(evidence) returns answer {
    (answer is :impossible) == not is_possible
  }

  if compile(network, order) returns program and program.answer(evidence) returns answer {
    answer_lemmas.impossible_only_then(network, program, evidence, answer)
  }
}

// A forecast that's given alone, and isn't impossible, leaves its factor with exactly its chances.
pub proof fn forecast_alone_comes_out(
  network: Network,
  order: [Size],
  evidence: Evidence,
  factor: Size,
) {
  require network.is_elimination_order(order), evidence.is_about(network.factors)
  require evidence.seen.size == 0, evidence.forecasts.has(factor)
  require every other, _ in evidence.forecasts { other == factor }

  spec forecasts = evidence.forecasts
  claim if compile(network, order) returns program and program.answer(evidence) returns answer {
    if defies_tables(network, forecasts) {
      answer is :impossible
    } else {
      answer is :chances(chances)
        and chance_of(network, [], forecasts).equals(Ratio.of(1))
        and every state, given in forecasts[factor].chances {
          chance_of(network, [exactly(factor, state)], forecasts).equals(given.ratio())
            and (factor != network.target or chances[state].ratio().equals(given.ratio()))
        }
    }
  }

  if compile(network, order) returns program and program.answer(evidence) returns answer {
    answer_lemmas.answer_is_exact(network, program, evidence, answer)
    if not defies_tables(network, forecasts) {
      answer_lemmas.answered_is_summed(network, program, evidence, answer, factor)
      answer_lemmas.lone_forecast_is_kept(network, evidence, answer, factor)
    }
  }
}

// Both answers are "impossible", or they have equal chances.
pub spec fn are_same(a: Answer, b: Answer) -> Bool {
  :chances(chances) = a else return b is :impossible
  b is :chances(others)
    and others.size == chances.size
    and every state, chance in chances { chance.ratio().equals(others[state].ratio()) }
}

// A list of all of a factor's states changes no answer, whatever else is given.
pub proof fn list_of_every_state_changes_nothing(
  network: Network,
  order: [Size],
  before: Evidence,
  after: Evidence,
  list: Observation,
) {
  require network.is_elimination_order(order), before.is_about(network.factors)
  require after.seen == before.seen + [list], identical(after.forecasts, before.forecasts)
  require every state in states_of(network, list.factor) { list.states.has(state) }
  claim if compile(network, order) returns program
      and program.answer(before) returns one
      and program.answer(after) returns other {
    are_same(one, other)
  }

  comparison_lemmas.all_shifts_are_numbers(network, before.forecasts)
  answer_lemmas.alike_answer_alike(network, order, before, after)
}

// Nor does forecasting its usual chances.
pub proof fn usual_forecast_changes_nothing(
  network: Network,
  order: [Size],
  before: Evidence,
  after: Evidence,
  factor: Size,
) {
  require network.is_elimination_order(order)
  require before.is_about(network.factors), after.is_about(network.factors)
  require after.seen == before.seen, after.forecasts.has(factor), not before.forecasts.has(factor)
  require every other: Size {
    other == factor or after.forecasts.get(other) == before.forecasts.get(other)
  }

  require every state, chance in after.forecasts[factor].chances {
    chance.ratio().equals(usual_chance(network, factor, state))
  }

  claim if compile(network, order) returns program
      and program.answer(before) returns one
      and program.answer(after) returns other {
    are_same(one, other)
  }

  comparison_lemmas.all_shifts_are_numbers(network, before.forecasts)
  answer_lemmas.alike_answer_alike(network, order, before, after)
}

// The same words give the same answer in any order.
pub proof fn order_of_words_changes_nothing(
  network: Network,
  order: [Size],
  words: [Text],
  reordered: [Text],
) {
  require network.is_elimination_order(order), is_permutation(words, reordered)
  claim if compile(network, order) returns program
      and parse_evidence(network.factors, words) returns a
      and parse_evidence(network.factors, reordered) returns b
      and program.answer(a) returns one
      and program.answer(b) returns other {
    are_same(one, other)
  }

  if parse_evidence(network.factors, words) returns a
      and parse_evidence(network.factors, reordered) returns b {
    answer_lemmas.same_words_answer_alike(network, order, words, reordered, a, b)
  }
}

// Saying that a factor wasn't observed gives the answer that leaving that word out gives.
pub proof fn unknown_changes_nothing(
  network: Network,
  order: [Size],
  words: [Text],
  at: Size,
  others: [Text],
) {
  require network.is_elimination_order(order)
  require at < words.size, is_unknown(words[at], network.factors)
  require others == words[..at] + words[at + 1..]

  // The words are accepted both with it and without it, or neither way.
  claim if parse_evidence(network.factors, words) returns _ {
    not parse_evidence(network.factors, others) fails
  }

  claim if parse_evidence(network.factors, others) returns _ {
    not parse_evidence(network.factors, words) fails
  }

  claim if compile(network, order) returns program
      and parse_evidence(network.factors, words) returns a
      and parse_evidence(network.factors, others) returns b
      and program.answer(a) returns one
      and program.answer(b) returns other {
    are_same(one, other)
  }

  // This is the reason for the first two claims.
  unknown_is_no_obstacle(words, at, others, network.factors)
  if parse_evidence(network.factors, words) returns a
      and parse_evidence(network.factors, others) returns b {
    answer_lemmas.same_words_answer_alike(network, order, words, others, a, b)
  }
}

// Any of a factor's states can be observed, alone or in a list, and any factor can be unknown.
pub proof fn observations_are_accepted(factors: [Factor], words: [Text]) {
  require have_distinct_names(factors)
  require every word in words {
    is_unknown(word, factors)
      or any observation: Observation { is_list(word, factors, observation) }
  }

  claim not parse_evidence(factors, words) fails
}

// No word is accepted with a misspelled factor or state. Only a lone `unknown` needn't be a state.
pub proof fn misspelling_is_refused(factors: [Factor], words: [Text], word: Text) {
  require words.has(word)
  claim if parse_evidence(factors, words) returns _ {
    word.bytes.cut('=') is (name, some(rest)) and any own in factors {
      own.name == name
        and (rest == "unknown" or every entry in rest.parts(',') {
          any state in own.states { state == entry.cut(':').0 }
        })
    }
  }
}

// A word that names one of a factor's states is never taken as unobserved, whatever that state's
// name is.
pub proof fn observation_is_never_dropped(
  factors: [Factor],
  words: [Text],
  factor: Size,
  state: Size,
) {
  require have_distinct_names(factors), factor < factors.size, state < factors[factor].states.size
  require any word in words {
    word == factors[factor].name + "=" + factors[factor].states[state]
  }

  claim if parse_evidence(factors, words) returns evidence {
    evidence.seen.has(exactly(factor, state))
  }
}
