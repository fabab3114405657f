// The numbers that go into a program. Each state of each factor has one, and it multiplies the
// weight of every world in which the factor has that state.
import big { Nat }
import ./evidence { Observation, allows, exactly }
import ./factors { Factor }
import ./fraction { Fraction }
import ./tables { Row, common_denominator }
import ./spec/ratio { Ratio }

// A number for each of a factor's states, which stands for that number divided by `scale`. As with
// a table's, the scale cancels when one weight is divided by another.
pub type Weighting { pub readonly weights: List<Nat>, pub readonly scale: Nat }
  claim @scale.value() > 0

// The forecast gives some chance to a state that has no share of the usual weights.
pub spec fn defies(forecast: Row, usual: [Int]) -> Bool {
  any state, chance in forecast.chances { chance.numerator.value() > 0 and usual.get(state) == 0 }
}

// Each weight stands for its state's forecast chance, divided by its share of the usual weights.
pub spec fn Weighting.follows(self, forecast: Row, usual: [Int]) -> Bool {
  @weights.size == usual.size
    and forecast.chances.size == usual.size
    and every state, own in @weights {
      Ratio { part: own.value(), whole: @scale.value() }.equals(
        forecast.chances[state].ratio().shift_from(Ratio { part: usual[state], whole: usual.sum() })
      )
    }
}

// Returns none if the forecast gives some chance to a state that usually has none.
pub fn Weighting.of(forecast: Row, usual: [Nat]) -> Weighting? {
  proved require forecast.chances.size == usual.size
  spec values = usual.map(weight => weight.value())
  claim (result is none) == defies(forecast, values)
  claim if result is some(weighting) { weighting.follows(forecast, values) }

  whole = total(usual)
  var shifts = List<Fraction>()
  for state, chance in forecast.chances {
    invariant shifts.size == state
    invariant every at, shift in shifts {
      shift.ratio().equals(forecast.chances[at].ratio()
        .shift_from(Ratio { part: values[at], whole: values.sum() }))
    }

    shifts.push(
      if chance.numerator.is_zero() {
        Fraction.zero()
      } else {
        try Fraction.of(chance.numerator.mul(whole), chance.denominator.mul(usual[state]))
      }
    )
  }

  scale = common_denominator(shifts)
  Weighting { weights: shifts.map(shift => shift.scaled(scale)), scale }
}

pub fn total(weights: [Nat]) -> Nat {
  claim result.value() == weights.sum(weight => weight.value())

  var sum = Nat.zero()
  for weight in weights { sum = sum.add(weight) }
  sum
}

pub spec fn weigh_every_state(weightings: Map<Size, Weighting>, factors: [Factor]) -> Bool {
  every factor, own in weightings {
    factor < factors.size and own.weights.size == factors[factor].states.size
  }
}

// What decides every input: 0 for a state that's ruled out, or else its weight in a weighting,
// or 1.
pub spec data Inputs { seen: List<Observation>, weightings: Map<Size, Weighting> }

pub spec fn Inputs.of(seen: [Observation]) -> Inputs { Inputs { seen, weightings: Map() } }

pub spec fn Inputs.seeing(self, factor: Size, state: Size) -> Inputs {
  Inputs { ..self, seen: @seen + [exactly(factor, state)] }
}

pub spec fn Inputs.value(self, factor: Size, state: Int) -> Int {
  claim result >= 0

  if allows(@seen, factor, state) { state_weight(@weightings, factor, state) } else { 0 }
}

pub spec fn state_weight(weightings: Map<Size, Weighting>, factor: Size, state: Int) -> Int {
  claim result >= 0

  own = weightings.get(factor) else return 1
  own.weights.get(state)?.value() else 0
}

pub spec fn weighting_scale(weightings: Map<Size, Weighting>, factor: Size) -> Int {
  claim result > 0

  weightings.get(factor)?.scale.value() else 1
}

pub fn input_value(
  seen: [Observation],
  weightings: Map<Size, Weighting>,
  factor: Size,
  state: Size,
) -> Nat {
  proved require if weightings.get(factor) is some(own) { state < own.weights.size }
  claim result.value() == Inputs { seen, weightings }.value(factor, state)

  if seen.any(observation => observation.factor == factor and not observation.states.has(state)) {
    return Nat.zero()
  }

  if weightings.get(factor) is some(own) { own.weights[state] } else { Nat.from_u64(1) }
}
