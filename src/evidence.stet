// What an officer knows about a field, and the words that say it.
import ./factors { Factor, find_factor }
import ./lines { Mistake }

// The factor is in one of these states.
pub data Observation { factor: Size, states: List<Size> }

pub spec fn exactly(factor: Size, state: Size) -> Observation {
  Observation { factor, states: [state] }
}

// Nothing that was observed rules the state out.
pub spec fn allows(seen: [Observation], factor: Int, state: Int) -> Bool {
  every observation in seen {
    observation.factor != factor or any listed in observation.states { listed == state }
  }
}

// Reads a word such as rainfall=low or rainfall=low,normal.
pub fn parse_observation(factors: [Factor], word: Str) -> Observation {
  (name, some(entries)) = word.cut('=')
    else fail Mistake { message: "expected FACTOR=STATE, but found `{word}`" }
  factor = find_factor(factors, name)
  Observation { factor, states: find_states(factors[factor], entries.split(',').list()) }
}

fn find_states(factor: Factor, names: [Str]) -> List<Size> {
  var states = Set<Size>()
  for name in names {
    if not states.add(factor.find_state(name)) {
      fail Mistake { message: "the state {name} of {factor.name} is named twice in one word" }
    }
  }

  states.into_list()
}
