// A compiled program, which is all that a phone needs, and the answers that it gives.
import big { Nat }
import ./evidence { Evidence, Observation, exactly }
import ./factors { Factor }
import ./fraction { Fraction }
import ./inputs { Inputs, Weighting, defies, total, weigh_every_state }
import ./steps { Register, Step, evaluate, run_of }
import ./tables { Row, totals_one }
import ./spec/ratio

// There's an output for each state of the target, which holds that state's weight.
pub data Program { factors: List<Factor>, target: Size, steps: List<Step>, outputs: List<Register> }
  where target < factors.size,
    outputs.size == factors[target].states.size,
    every at, step in steps { step.earliest_position() <= at and step.is_about(factors) },
    every output in outputs { output < steps.size }

// A chance for each state of the target, unless the observations and forecasts can't happen
// together.
pub type Answer = impossible | chances(List<Fraction>)

// The answer is each weight's share of the total.
pub spec fn Answer.shares_out(self, weights: [Int]) -> Bool {
  match self {
    :impossible => weights.sum() == 0
    :chances(chances) => weights.sum() > 0
      and chances.size == weights.size
      and every state, chance in chances { chance.is_ratio(weights[state], weights.sum()) }
  }
}

pub spec fn Program.weights(self, inputs: Inputs) -> [Int] {
  @outputs.map(output => run_of(@steps, inputs).value(output))
}

// The weight that each of a factor's states has when nothing else is observed.
pub spec fn Program.usual(self, factor: Size) -> [Int] {
  own = @factors.get(factor) else return []
  range_list(0, own.states.size).map(state => @weights(Inputs.of([exactly(factor, state)])).sum())
}

pub spec fn Program.is_defied_by(self, forecasts: Map<Size, Row>) -> Bool {
  any factor, forecast in forecasts { defies(forecast, @usual(factor)) }
}

// There's a weighting that follows each forecast, and no other.
pub spec fn Program.is_weighted(
  self,
  weightings: Map<Size, Weighting>,
  forecasts: Map<Size, Row>,
) -> Bool {
  (every factor, _ in forecasts { weightings.has(factor) }) and every factor, own in weightings {
    forecasts.get(factor) is some(forecast) and own.follows(forecast, @usual(factor))
  }
}

pub spec fn Program.gives(self, evidence: Evidence, answer: Answer) -> Bool {
  if @is_defied_by(evidence.forecasts) { return answer is :impossible }
  any weightings: Map<Size, Weighting> {
    @is_weighted(weightings, evidence.forecasts)
      and answer.shares_out(@weights(Inputs { seen: evidence.seen, weightings }))
  }
}

pub fn Program.answer(self, evidence: Evidence) -> Answer {
  proved require evidence.is_about(@factors)
  claim never panics except ["deep recursion", fraction.exact_quotient]
  claim terminates
  claim @gives(evidence, result)
  claim if result is :chances(chances) { totals_one(chances) }

  var weightings = Map<Size, Weighting>()
  for factor, forecast in evidence.forecasts {
    invariant every done, row in evidence.forecasts {
      _rest.has(done) or (weightings.has(done) and not defies(row, @usual(done)))
    }

    invariant every done, own in weightings {
      evidence.forecasts.get(done) is some(row) and own.follows(row, @usual(done))
    }

    weightings[factor] = Weighting.of(forecast, @usual_weights(factor)) else return :impossible
  }

  answer = share_out(@evaluate(evidence.seen, weightings))
  proof shares_total_one(answer, @weights(Inputs { seen: evidence.seen, weightings }))
  answer
}

// A program has no tables, but the total of its outputs is the weight of whatever was observed.
fn Program.usual_weights(self, factor: Size) -> List<Nat> {
  proved require factor < @factors.size
  claim result.map(weight => weight.value()) == @usual(factor)

  List.filled_by(
    @factors[factor].states.size,
    state => total(@evaluate([Observation { factor, states: [state] }], Map())),
  )
}

fn Program.evaluate(self, seen: [Observation], weightings: Map<Size, Weighting>) -> List<Nat> {
  proved require weigh_every_state(weightings, @factors)
  claim result.map(weight => weight.value()) == @weights(Inputs { seen, weightings })

  evaluate(@steps, @outputs, seen, weightings)
}

proof fn shares_total_one(answer: Answer, weights: [Int]) {
  require answer.shares_out(weights)
  claim if answer is :chances(chances) { totals_one(chances) }

  if answer is :chances(chances) {
    ratio.total_over_common_whole(chances.map(chance => chance.ratio()), weights, weights.sum())
  }
}

fn share_out(weights: [Nat]) -> Answer {
  claim result.shares_out(weights.map(weight => weight.value()))

  whole = total(weights)
  if whole.is_zero() { return :impossible }
  :chances(weights.map(weight => Fraction.of(weight, whole) else panic("the total isn't zero")))
}
