// Factors, such as rainfall, and observations of them. Elsewhere, a factor is known by its position
// in the list of factors, and a state by its position in its factor's list.
import ./lines { Mistake }

pub data Factor { name: Text, states: List<Text> } where states.size > 0

pub data Observation { factor: Size, state: Size }

// Nothing that was observed puts the factor in some other state.
pub spec fn allows(seen: [Observation], factor: Int, state: Int) -> Bool {
  every observation in seen { observation.factor != factor or observation.state == state }
}

// Makes the factor that follows `earlier`. Spaces separate its states.
pub fn parse_factor(earlier: [Factor], name: Str, state_names: Str) -> Factor {
  check_name(name)
  if earlier.any(factor => factor.name == name) {
    fail Mistake { message: "there's already a factor called {name}" }
  }

  var states = Set<Text>()
  for state in state_names.words() {
    check_name(state)
    if not states.add(state) {
      fail Mistake { message: "{name} has two states called {state}" }
    }
  }

  if states.is_empty() { fail Mistake { message: "{name} has no states" } }
  Factor { name, states: states.into_list() }
}

// Commas are refused so that "low, high" doesn't declare a state called "low,".
fn check_name(name: Str) {
  if name.chars.any(c => c is ':' | '=' | ',' or c.is_unsafe_to_print()) {
    fail Mistake { message: "`{name}` can't be a name, since it has : = , or a control character" }
  }
}

pub fn find_factor(factors: [Factor], name: Str) -> Size {
  factors.find_where(factor => factor.name == name)
    else fail Mistake { message: "no factor called `{name}` has been declared" }
}

pub fn Factor.find_state(self, name: Str) -> Size {
  @states.find_where(state => state == name)
    else fail Mistake { message: "{@name} has no state `{name}`, only: {@states.join(" ")}" }
}

// Reads a word such as rainfall=low.
pub fn parse_observation(factors: [Factor], word: Str) -> Observation {
  // Nothing but a factor's own name and one of its states is taken as an observation of it.
  claim if succeeds {
    factors.get(result.factor) is some(found)
      and found.states.get(result.state) is some(named)
      and word == found.name + "=" + named
  }

  (name, some(state)) = word.cut('=')
    else fail Mistake { message: "expected FACTOR=STATE, but found `{word}`" }
  factor = find_factor(factors, name)
  Observation { factor, state: factors[factor].find_state(state) }
}

pub fn Observation.text(self, factors: [Factor]) -> Text {
  "{factors[@factor].name}={factors[@factor].states[@state]}"
}
