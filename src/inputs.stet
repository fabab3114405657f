// The numbers that go into a program. Each state of each factor has one, and it multiplies the
// weight of every world in which the factor has that state.
import big { Nat }
import ./evidence { Observation, allows, exactly }
import ./fraction { Fraction }
import ./tables { Row, common_denominator }

// A number for each of a factor's states, which stands for that number divided by `scale`. As with
// a table's, the scale cancels when one weight is divided by another.
pub type Weighting { pub readonly weights: List<Nat>, pub readonly scale: Nat }
  claim @scale.value() > 0

// Divides each chance of a forecast by the state's usual chance, which is its share of `usual`.
// Returns none if the forecast gives some chance to a state that usually has none.
pub fn Weighting.of(forecast: Row, usual: [Nat]) -> Weighting? {
  whole = total(usual)
  var shifts = List<Fraction>()
  for state, chance in forecast.chances {
    shifts.push(
      if chance.numerator.is_zero() {
        Fraction.zero()
      } else {
        try Fraction.of(chance.numerator.mul(whole), chance.denominator.mul(usual[state]))
      }
    )
  }

  scale = common_denominator(shifts)
  Weighting { weights: shifts.map(shift => shift.scaled(scale)), scale }
}

pub fn total(weights: [Nat]) -> Nat {
  claim result.value() == weights.sum(weight => weight.value())

  var sum = Nat.zero()
  for at, weight in weights {
    invariant sum.value() == weights[..at].sum(earlier => earlier.value())

    sum = sum.add(weight)
  }

  sum
}

pub spec data Inputs { seen: List<Observation>, weightings: Map<Size, Weighting> }

pub spec fn Inputs.of(seen: [Observation]) -> Inputs { Inputs { seen, weightings: Map() } }

pub spec fn Inputs.seeing(self, factor: Size, state: Size) -> Inputs {
  Inputs { ..self, seen: @seen + [exactly(factor, state)] }
}

pub spec fn Inputs.value(self, factor: Size, state: Int) -> Int {
  claim result >= 0

  if allows(@seen, factor, state) { state_weight(@weightings, factor, state) } else { 0 }
}

pub spec fn state_weight(weightings: Map<Size, Weighting>, factor: Size, state: Int) -> Int {
  claim result >= 0

  own = weightings.get(factor) else return 1
  own.weights.get(state)?.value() else 0
}

pub fn input_value(
  seen: [Observation],
  weightings: Map<Size, Weighting>,
  factor: Size,
  state: Size,
) -> Nat {
  claim result.value() == Inputs { seen, weightings }.value(factor, state)

  if seen.any(observation => observation.factor == factor and not observation.states.has(state)) {
    return Nat.zero()
  }

  if weightings.get(factor) is some(own) { own.weights[state] } else { Nat.from_u64(1) }
}
