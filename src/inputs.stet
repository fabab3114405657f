// The numbers that go into a program. Each state of each factor has one, and it multiplies the
// weight of every world in which the factor has that state.
import big { Nat }
import ./evidence { Observation, allows, exactly }

// A number for each of a factor's states, which stands for that number divided by `scale`. As with
// a table's, the scale cancels when one weight is divided by another.
pub type Weighting { pub readonly weights: List<Nat>, pub readonly scale: Nat }
  claim @scale.value() > 0

pub spec data Inputs { seen: List<Observation>, weightings: Map<Int, Weighting> }

pub spec fn Inputs.of(seen: [Observation]) -> Inputs { Inputs { seen, weightings: Map() } }

pub spec fn Inputs.seeing(self, factor: Size, state: Size) -> Inputs {
  Inputs { ..self, seen: @seen + [exactly(factor, state)] }
}

pub spec fn Inputs.value(self, factor: Int, state: Int) -> Int {
  claim result >= 0

  if allows(@seen, factor, state) { state_weight(@weightings, factor, state) } else { 0 }
}

pub spec fn state_weight(weightings: Map<Int, Weighting>, factor: Int, state: Int) -> Int {
  claim result >= 0

  own = weightings.get(factor) else return 1
  own.weights.get(state)?.value() else 0
}

pub fn input_value(
  seen: [Observation],
  weightings: Map<Int, Weighting>,
  factor: Size,
  state: Size,
) -> Nat {
  claim result.value() == Inputs { seen, weightings }.value(factor, state)

  if seen.any(observation => observation.factor == factor and not observation.states.has(state)) {
    return Nat.zero()
  }

  if weightings.get(factor) is some(own) { own.weights[state] } else { Nat.from_u64(1) }
}
