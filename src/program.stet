// A compiled program, which is all that a phone needs, and the answers that it gives.
import big { Nat }
import ./factors { Factor, Observation }
import ./fraction { Fraction }
import ./steps { Register, Step, evaluate, run_of }

// There's an output for each state of the target, which holds that state's weight.
pub data Program { factors: List<Factor>, target: Size, steps: List<Step>, outputs: List<Register> }
  where target < factors.size,
    outputs.size == factors[target].states.size,
    every at, step in steps { step.earliest_position() <= at },
    every output in outputs { output < steps.size }

// A chance for each state of the target, unless the observations can't happen together.
pub type Answer = impossible | chances(List<Fraction>)

// The answer is each weight's share of the total.
pub spec fn Answer.shares_out(self, weights: [Int]) -> Bool {
  match self {
    :impossible => weights.sum() == 0
    :chances(chances) => weights.sum() > 0
      and chances.size == weights.size
      and every state, chance in chances { chance.is_ratio(weights[state], weights.sum()) }
  }
}

pub spec fn Program.weights(self, seen: [Observation]) -> [Int] {
  @outputs.map(output => run_of(@steps, seen).value(output))
}

pub fn Program.answer(self, seen: [Observation]) -> Answer {
  claim result.shares_out(@weights(seen))

  registers = evaluate(@steps, seen)
  weights = @outputs.map(output => registers[output])
  share_out(weights)
}

fn share_out(weights: [Nat]) -> Answer {
  claim result.shares_out(weights.map(weight => weight.value()))

  var total = Nat.zero()
  for at, weight in weights {
    invariant total.value() == weights[..at].sum(earlier => earlier.value())

    total = total.add(weight)
  }

  if total.is_zero() { return :impossible }
  :chances(weights.map(weight => Fraction.of(weight, total) else panic("the total isn't zero")))
}
