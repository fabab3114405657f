// What an officer's words say, for claims to use.
import ../evidence { Evidence, Observation }
import ../factors { Factor, have_distinct_names }
import ../fraction { Fraction }
import ../tables { Row }
import ./notation
import ./ratio

// The evidence has all that the words say, and nothing else. Their order plays no part.
pub spec fn say(words: [Text], factors: [Factor], evidence: Evidence) -> Bool {
  (every word in words {
    is_unknown(word, factors)
      or (any observation in evidence.seen { is_list(word, factors, observation) })
      or any factor, forecast in evidence.forecasts { is_forecast(word, factors, factor, forecast) }
  })
    and (every observation in evidence.seen {
      any word in words { is_list(word, factors, observation) }
    })
    and every factor, forecast in evidence.forecasts {
      any word in words { is_forecast(word, factors, factor, forecast) }
    }
}

// The word is a factor's name, `=` and `unknown`, which isn't one of that factor's states.
pub spec fn is_unknown(word: [u8], factors: [Factor]) -> Bool {
  any own in factors {
    word == own.name + "=unknown" and every state in own.states { state != "unknown" }
  }
}

// The word is the factor's name, `=`, and the names of the states, with commas between them.
pub spec fn is_list(word: [u8], factors: [Factor], observation: Observation) -> Bool {
  (name, some(rest)) = word.cut('=') else return false
  own = factors.get(observation.factor) else return false
  name == own.name and not rest.has(':') and are_states(rest.parts(','), own, observation.states)
}

// These are the names of those states, and none is there twice.
pub spec fn are_states(names: [[u8]], own: Factor, states: [Size]) -> Bool {
  states.size == names.size and every at, state in states {
    state < own.states.size
      and own.states[state] == names[at]
      and every earlier in 0..at { states[earlier] != state }
  }
}

pub spec fn is_forecast(word: [u8], factors: [Factor], factor: Size, forecast: Row) -> Bool {
  (name, some(rest)) = word.cut('=') else return false
  own = factors.get(factor) else return false
  name == own.name and rest.has(':') and are_entries(rest.parts(','), own, forecast)
}

// Each entry is a state's name, `:` and its chance, and every state has an entry.
pub spec fn are_entries(entries: [[u8]], own: Factor, forecast: Row) -> Bool {
  forecast.chances.size == own.states.size
    and (every entry in entries {
      any state in 0..own.states.size { is_entry(entry, own, forecast, state) }
    })
    and every state in 0..own.states.size {
      any entry in entries { is_entry(entry, own, forecast, state) }
    }
}

pub spec fn is_entry(entry: [u8], own: Factor, forecast: Row, state: Int) -> Bool {
  own.states.get(state) is some(name)
    and entry.cut(':').0 == name
    and forecast.chances.get(state) is some(chance)
    and gives_chance(entry, chance)
}

pub spec fn gives_chance(entry: [u8], chance: Fraction) -> Bool {
  entry.cut(':').1 is some(written) and chance.is_written_as(written)
}

// `b` rules out all that `a` does, and has each of its forecasts.
pub spec fn includes(b: Evidence, a: Evidence) -> Bool {
  (every observation in a.seen { b.seen.has(observation) })
    and every factor, forecast in a.forecasts {
      b.forecasts.get(factor) is some(other) and have_same_chances(forecast, other)
    }
}

pub spec fn have_same_chances(a: Row, b: Row) -> Bool {
  a.chances.size == b.chances.size
    and every state, chance in a.chances { chance.ratio().equals(b.chances[state].ratio()) }
}

// A word can be read in only one way.
pub proof fn more_words_say_more(
  few: [Text],
  many: [Text],
  factors: [Factor],
  a: Evidence,
  b: Evidence,
) {
  require have_distinct_names(factors), say(few, factors, a), say(many, factors, b)
  require every word in few { many.has(word) or is_unknown(word, factors) }
  claim includes(b, a)

  prove every word in few {
    if is_unknown(word, factors) {
      (every one in a.seen { not is_list(word, factors, one) })
        and every factor, one in a.forecasts { not is_forecast(word, factors, factor, one) }
    }
  } by {
    unknown_has_no_other_reading(word, factors)
  }

  prove every word in few {
    if is_unknown(word, factors) {
      (every one in b.seen { not is_list(word, factors, one) })
        and every factor, one in b.forecasts { not is_forecast(word, factors, factor, one) }
    }
  } by {
    unknown_has_no_other_reading(word, factors)
  }

  prove every word in few {
    every one in a.seen {
      every other in b.seen {
        if is_list(word, factors, one) and is_list(word, factors, other) { one == other }
      }
    }
  } by {
    list_has_one_reading(word, factors, one, other)
  }

  prove every word in few {
    every factor, one in a.forecasts {
      every which, other in b.forecasts {
        if is_forecast(word, factors, factor, one) and is_forecast(word, factors, which, other) {
          factor == which and have_same_chances(one, other)
        }
      }
    }
  } by {
    prove factor == which
    entries_have_one_reading((word.cut('=').1 else []).parts(','), factors[factor], one, other)
  }
}

proof fn unknown_has_no_other_reading(word: [u8], factors: [Factor]) {
  require have_distinct_names(factors), is_unknown(word, factors)
  claim every one: Observation { not is_list(word, factors, one) }
  claim word.cut('=').1 is some(rest) and not rest.has(':')
}

proof fn list_has_one_reading(word: [u8], factors: [Factor], a: Observation, b: Observation) {
  require have_distinct_names(factors), is_list(word, factors, a), is_list(word, factors, b)
  claim a == b
}

proof fn entries_have_one_reading(entries: [[u8]], own: Factor, a: Row, b: Row) {
  require are_entries(entries, own, a), are_entries(entries, own, b)
  claim have_same_chances(a, b)
}
