// A compiled program, which is all that a phone needs, and the answers that it gives.
import big { Nat }
import ./evidence { Evidence, Observation }
import ./factors { Factor }
import ./fraction { Fraction }
import ./inputs { Inputs, Weighting, total }
import ./ratio
import ./steps { Register, Step, evaluate, run_of }
import ./tables { totals_one }

// There's an output for each state of the target, which holds that state's weight.
pub data Program { factors: List<Factor>, target: Size, steps: List<Step>, outputs: List<Register> }
  where target < factors.size,
    outputs.size == factors[target].states.size,
    every at, step in steps { step.earliest_position() <= at and step.is_about(factors) },
    every output in outputs { output < steps.size }

// A chance for each state of the target, unless the observations and forecasts can't happen
// together.
pub type Answer = impossible | chances(List<Fraction>)

// The answer is each weight's share of the total.
pub spec fn Answer.shares_out(self, weights: [Int]) -> Bool {
  match self {
    :impossible => weights.sum() == 0
    :chances(chances) => weights.sum() > 0
      and chances.size == weights.size
      and every state, chance in chances { chance.is_ratio(weights[state], weights.sum()) }
  }
}

pub spec fn Program.weights(self, inputs: Inputs) -> [Int] {
  @outputs.map(output => run_of(@steps, inputs).value(output))
}

pub fn Program.answer(self, evidence: Evidence) -> Answer {
  claim never panics except ["deep recursion", fraction.exact_quotient]
  claim terminates
  claim if result is :chances(chances) { totals_one(chances) }

  var weightings = Map<Size, Weighting>()
  for factor, forecast in evidence.forecasts {
    weightings[factor] = Weighting.of(forecast, @usual_weights(factor)) else return :impossible
  }

  answer = share_out(@evaluate(evidence.seen, weightings))
  proof shares_total_one(answer, @weights(Inputs { seen: evidence.seen, weightings }))
  answer
}

// A program has no tables, but the total of its outputs is the weight of whatever was observed.
fn Program.usual_weights(self, factor: Size) -> List<Nat> {
  List.filled_by(
    @factors[factor].states.size,
    state => total(@evaluate([Observation { factor, states: [state] }], Map())),
  )
}

fn Program.evaluate(self, seen: [Observation], weightings: Map<Size, Weighting>) -> List<Nat> {
  claim result.map(weight => weight.value()) == @weights(Inputs { seen, weightings })

  registers = evaluate(@steps, seen, weightings)
  @outputs.map(output => registers[output])
}

proof fn shares_total_one(answer: Answer, weights: [Int]) {
  require answer.shares_out(weights)
  claim if answer is :chances(chances) { totals_one(chances) }

  if answer is :chances(chances) {
    ratio.total_over_common_whole(chances.map(chance => chance.ratio()), weights, weights.sum())
  }
}

fn share_out(weights: [Nat]) -> Answer {
  claim result.shares_out(weights.map(weight => weight.value()))

  whole = total(weights)
  if whole.is_zero() { return :impossible }
  :chances(weights.map(weight => Fraction.of(weight, whole) else panic("the total isn't zero")))
}
