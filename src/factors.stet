// Factors, such as rainfall, and their states. Elsewhere, a factor is known by its position
// in the list of factors, and a state by its position in its factor's list.
import ./lines { Mistake }

pub type Factor { pub readonly name: Text, pub readonly states: List<Text> } where states.size > 0
  claim is_name(@name) and every state in @states { is_name(state) }
  claim every at, state in @states {
    every earlier in 0..at { @states[earlier] != state }
  }

// A cause with one state makes no difference to its effects, so their potentials leave it out.
pub fn Factor.can_vary(self) -> Bool { @states.size > 1 }

pub spec fn have_distinct_names(factors: [Factor]) -> Bool {
  every at, factor in factors {
    every earlier in 0..at { factors[earlier].name != factor.name }
  }
}

// A factor in one of its states, as a program's input or a line of an answer names it.
pub data Outcome { factor: Size, state: Size }

// Makes the factor that follows `earlier`. Spaces separate its states.
pub fn parse_factor(earlier: [Factor], name: Str, state_names: Str) -> Factor {
  claim if succeeds {
    result.name == name and every factor in earlier { factor.name != name }
  }

  // Any factor with a new name can be read.
  claim every written: Factor {
    if name == written.name
        and state_names.word_list() == written.states
        and every factor in earlier { factor.name != name } {
      succeeds and result == written
    }
  }

  check_name(name)
  if earlier.any(factor => factor.name == name) {
    fail Mistake { message: "there's already a factor called {name}" }
  }

  words = state_names.words().list()
  var states = Set<Text>()
  for at, state in words {
    invariant states.size == at and every place, key in states.keys() { key == words[place] }
    invariant every place in 0..at {
      is_name(words[place])
        and every earlier_place in 0..place { words[earlier_place] != words[place] }
    }

    check_name(state)
    if not states.add(state) {
      fail Mistake { message: "{name} has two states called {state}" }
    }
  }

  if states.is_empty() { fail Mistake { message: "{name} has no states" } }
  Factor { name, states: states.into_list() }
}

// Commas are refused so that "low, high" doesn't declare a state called "low,".
pub fn is_name(name: Str) -> Bool {
  claim if result {
    name.size > 0 and every c in name.bytes { c > ' ' and c is not ':' | '=' | '#' }
  }

  not name.is_empty()
    and name.bytes.all(c => c > ' ' and c is not ':' | '=' | ',' | '#')
    and not name.chars.any(c => c.is_unsafe_to_print())
}

fn check_name(name: Str) {
  claim succeeds == is_name(name)

  if name.is_empty() { fail Mistake { message: "a name is missing" } }
  if not is_name(name) {
    fail Mistake { message: "`{name}` can't be a name, since it has : = , or a control character" }
  }
}

pub fn find_factor(factors: [Factor], name: Str) -> Size {
  factors.find_where(factor => factor.name == name)
    else fail Mistake { message: "no factor called `{name}` has been declared" }
}

pub fn Factor.find_state(self, name: Str) -> Size {
  @states.find_where(state => state == name)
    else fail Mistake { message: "{@name} has no state `{name}`, only: {@states.join(" ")}" }
}

// Reads a word such as rainfall=low.
pub fn parse_outcome(factors: [Factor], word: Str) -> Outcome {
  // Nothing but a factor's own name and one of its states is taken as an outcome of it.
  claim if succeeds {
    factors.get(result.factor) is some(found)
      and found.states.get(result.state) is some(named)
      and word == found.name + "=" + named
  }

  // Every state of every factor can be named.
  claim every factor, found in factors {
    every state, named in found.states {
      if have_distinct_names(factors) and word == found.name + "=" + named {
        succeeds and result.factor == factor and result.state == state
      }
    }
  }

  (name, some(state)) = word.cut('=')
    else fail Mistake { message: "expected FACTOR=STATE, but found `{word}`" }
  factor = find_factor(factors, name)
  Outcome { factor, state: factors[factor].find_state(state) }
}

pub fn Outcome.text(self, factors: [Factor]) -> Text {
  "{factors[@factor].name}={factors[@factor].states[@state]}"
}
