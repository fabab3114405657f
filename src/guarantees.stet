// What a user can rely on, from a network's tables to the answer. Nothing here runs.
//
// These cover the calls that return. `compile`, `Program.answer` and the functions in listing have
// their own claims about when they might not.
part proofs/guarantees

import ./certainty
import ./compiler { compile }
import ./evidence { Evidence, Observation, exactly }
import ./inputs { Inputs }
import ./listing
import ./meaning { World, chance_of, first_world, state_count, states_of }
import ./network { Network }
import ./program { Answer, Program }
import ./ratio { Ratio }
import ./scaling { scale_of, sum_of_worlds, table_weight, weight, world_weight }
import ./sums
import ./tables { Table }

// Each chance is exactly P(state and observations) / P(observations), in any elimination order.
pub proof fn answers_are_exact(network: Network, order: [Size], seen: List<Observation>) {
  require network.is_elimination_order(order)
  claim if compile(network, order) returns program
      and program.answer(Evidence { seen }) returns answer {
    is_exact(answer, network, seen)
  }

  if compile(network, order) returns program and program.answer(Evidence { seen }) returns answer {
    shares_are_exact(answer, network, seen)
  }
}

// The saved text is always accepted, and gives the exact answer with nothing else to go on.
pub proof fn saved_answers_are_exact(network: Network, order: [Size], seen: List<Observation>) {
  require network.is_elimination_order(order)
  claim if compile(network, order) returns program and listing.write(program) returns text {
    listing.parse(text) returns saved and saved == program
  }

  claim if compile(network, order) returns program
      and listing.write(program) returns text
      and listing.parse(text) returns saved
      and saved.answer(Evidence { seen }) returns answer {
    is_exact(answer, network, seen)
  }

  answers_are_exact(network, order, seen)
}

// A saved program with any one byte changed is never read as a program, so it gives no answer.
pub proof fn changed_byte_is_refused(program: Program, file: Str, at: Size, byte: u8) {
  claim if listing.write(program) returns text
      and at < text.size
      and byte != text[at]
      and file == text.bytes.with_item_at(at, byte) {
    not listing.parse(file) returns _
  }

  if listing.write(program) returns text and at < text.size and byte != text[at] {
    listing.change_is_not_intact(text, at, byte)
  }
}

// Nor is one that's cut short anywhere.
pub proof fn cut_program_is_refused(program: Program, file: Str) {
  claim if listing.write(program) returns text
      and file.size < text.size
      and text.starts_with(file) {
    not listing.parse(file) returns _
  }

  if listing.write(program) returns text and file.size < text.size {
    listing.cut_is_not_intact(program, file.size)
  }
}

// A factor that wasn't observed is summed over all of its states.
pub proof fn unobserved_is_summed(network: Network, seen: [Observation], factor: Size) {
  require factor < network.factors.size

  spec by_state =
    states_of(network, factor).map(state => chance_of(network, seen + [exactly(factor, state)]))
  claim chance_of(network, seen).equals(Ratio.total(by_state))

  weights = scaling.weights_by_state(network, Inputs.of(seen), factor)
  sums.every_state_is_summed(network, Inputs.of(seen), factor)
  scaling.weight_is_scaled_chance(network, seen)
  prove every at, term in by_state { term.equals(scaling.unscaled(network, weights[at])) }

  ratio.total_over_common_whole(by_state, weights, scale_of(network, network.factors.size))
}

// The chances of all the worlds total one, so a field that nobody has visited always has an answer.
pub proof fn nothing_observed_is_possible(network: Network, order: [Size]) {
  require network.is_elimination_order(order)
  claim chance_of(network, []).equals(Ratio.of(1))
  claim if compile(network, order) returns program and program.answer(Evidence {}) returns answer {
    answer is not :impossible
  }

  certainty.nothing_observed_is_certain(network)
  scaling.weight_is_scaled_chance(network, [])
  sums.every_state_is_summed(network, Inputs.of([]), network.target)
}

// Nobody is told that a field which could exist is impossible, or given chances for one that can't.
pub proof fn impossible_when_no_world_fits(
  network: Network,
  order: [Size],
  seen: List<Observation>,
) {
  require network.is_elimination_order(order)
  require every observation in seen { observation.factor < network.factors.size }
  claim if compile(network, order) returns program
      and program.answer(Evidence { seen }) returns answer {
    (answer is :impossible) == not any world: World { could_happen(network, seen, world) }
  }

  sums.every_state_is_summed(network, Inputs.of(seen), network.target)
  weight_is_zero_only_then(network, seen)
}

pub spec fn is_exact(answer: Answer, network: Network, seen: [Observation]) -> Bool {
  :chances(chances) = answer else return chance_of(network, seen).equals(Ratio.of(0))
  chances.size == state_count(network, network.target) and every state, chance in chances {
    outcome = exactly(network.target, state)
    chance.ratio().equals(chance_of(network, seen + [outcome]).over(chance_of(network, seen)))
  }
}

// The world has all that was observed, and every table gives it some chance.
pub spec fn could_happen(network: Network, seen: [Observation], world: World) -> Bool {
  world.fits(network)
    and (every observation in seen { observation.states.has(world.state(observation.factor)) })
    and every factor, own in network.tables { has_a_chance(own, factor, world) }
}

spec fn has_a_chance(own: Table, factor: Int, world: World) -> Bool {
  own.rows.get(world.row_label(own)) is some(row)
    and row.chances.get(world.state(factor)) is some(chance)
    and chance.numerator.value() > 0
}
