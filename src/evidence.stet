// What an officer knows about a field, and the words that say it.
part proofs/evidence

import ./factors { Factor, find_factor, have_distinct_names }
import ./fraction { Fraction }
import ./lines { Mistake }
import ./tables { Row, parse_chance }
import ./spec/wording { are_entries, are_states, gives_chance, is_entry, is_list, is_unknown, say }

// The factor is in one of these states.
pub data Observation { factor: Size, states: List<Size> }

pub spec fn exactly(factor: Size, state: Size) -> Observation {
  Observation { factor, states: [state] }
}

// Nothing that was observed rules the state out.
pub spec fn allows(seen: [Observation], factor: Int, state: Int) -> Bool {
  every observation in seen {
    observation.factor != factor or any listed in observation.states { listed == state }
  }
}

// All of it holds at once. A forecast gives its factor new chances, one for each state.
pub data Evidence { seen: List<Observation> = [], forecasts: Map<Size, Row> = Map() }

// Each forecast is for one of these factors, and has a chance for each of its states.
pub spec fn Evidence.is_about(self, factors: [Factor]) -> Bool {
  every factor, forecast in @forecasts {
    factor < factors.size and forecast.chances.size == factors[factor].states.size
  }
}

// What an officer writes after the `=` for a factor that wasn't observed.
pub const unknown = "unknown"

// Whether FACTOR=VALUE says that the factor wasn't observed. A state's own name never does.
pub fn means_unobserved(factor: Factor, value: Str) -> Bool {
  value == unknown and not factor.states.has(unknown)
}

// Reads words such as soil=sandy, soil=loam,clay, pests=few:20%,many:80% and pests=unknown.
pub fn parse_evidence(factors: [Factor], words: [Text]) -> Evidence {
  claim if succeeds { result.is_about(factors) and say(words, factors, result) }

  // Each word is accepted or refused by itself, unless it's a second forecast.
  claim if have_distinct_names(factors) { succeeds == are_accepted(words, factors) }

  var evidence = Evidence {}
  for at, word in words {
    invariant evidence.is_about(factors) and say(words[..at], factors, evidence)
    invariant if have_distinct_names(factors) { are_accepted(words[..at], factors) }

    (name, some(rest)) = word.cut('=')
      else fail Mistake { message: "expected FACTOR=STATE, but found `{word}`" }
    factor = find_factor(factors, name)
    if means_unobserved(factors[factor], rest) { continue }

    entries = rest.split(',').list()
    if not rest.has(':') {
      evidence.seen.push(Observation { factor, states: find_states(factors[factor], entries) })
    } else if evidence.forecasts.has(factor) {
      fail Mistake { message: "{name} already has a forecast" }
    } else {
      evidence.forecasts[factor] = parse_forecast(factors[factor], entries)
    }
  }

  evidence
}

// Reads entries such as many:80% and few:20%, and puts their chances in the order of the states.
fn parse_forecast(factor: Factor, entries: [Str]) -> Row {
  claim if succeeds {
    are_entries(entries.map(entry => entry.bytes), factor, result)
  }

  states = find_states(factor, entries.map(entry => entry.cut(':').0))
  var written = List<Fraction?>.filled(factor.states.size, none)
  for at, entry in entries {
    invariant every done in 0..at {
      written[states[done]] is some(chance) and gives_chance(entries[done], chance)
    }

    invariant every state, chance in written {
      chance is none or any done in 0..at { states[done] == state }
    }

    (_, some(chance)) = entry.cut(':') else fail Mistake {
      message: "`{entry}` needs a chance, as other states in its word have one",
    }

    written[states[at]] = parse_chance(chance)
  }

  var chances = List<Fraction>(), missing = List<Str>()
  for state, name in factor.states {
    invariant if missing.is_empty() {
      chances.size == state
        and every done, chance in chances { written[done] is some(own) and own == chance }
    }

    if written[state] is some(chance) { chances.push(chance) } else { missing.push(name) }
  }

  if not missing.is_empty() {
    fail Mistake { message: "the forecast of {factor.name} leaves out: {missing.join(" ")}" }
  }

  forecast = Row.of(chances) catch wrong {
    fail Mistake { message: "the forecast of {factor.name} totals {wrong.total}, and not 1" }
  }

  prove every at, entry in entries { is_entry(entry, factor, forecast, states[at]) }
  prove every state in 0..factor.states.size {
    written[state] is not none and any at in 0..entries.size { states[at] == state }
  }

  forecast
}

fn find_states(factor: Factor, names: [Str]) -> List<Size> {
  spec written = names.map(name => name.bytes)
  claim if succeeds { are_states(written, factor, result) }
  claim if any states: List<Size> { are_states(written, factor, states) } { succeeds }

  var states = Set<Size>()
  for at, name in names {
    invariant states.size == at and every place, state in states.keys() {
      state < factor.states.size and factor.states[state] == names[place]
    }

    if not states.add(factor.find_state(name)) {
      fail Mistake { message: "the state {name} of {factor.name} is named twice in one word" }
    }
  }

  states.into_list()
}
