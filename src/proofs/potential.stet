// Facts about a potential's shape, which show that combining them ends, and never panics.
part of potential

spec fn Potential.node_count(self) -> Int {
  claim result > 0

  :split(_, branches) = self else return 1
  1 + branches.sum(branch => branch.node_count())
}

// Wherever the potential splits on the factor, it has a branch for this state.
spec fn Potential.has_branch(self, factor: Int, state: Int) -> Bool {
  :split(own, branches) = self else return true
  (own != factor or state < branches.size)
    and every branch in branches { branch.has_branch(factor, state) }
}

proof fn has_every_branch(
  one: Potential,
  factors: [Factor],
  count: Int,
  factor: Size,
  state: Size,
) {
  require one.is_complete(factors, count),
    factor < factors.size,
    state < factors[factor].states.size
  claim one.has_branch(factor, state)

  if one is :split(_, branches) {
    prove every branch in branches { branch.has_branch(factor, state) } by {
      has_every_branch(branch, factors, count, factor, state)
    }
  }
}

pub proof fn splits_on_a_factor(one: Potential, factors: [Factor], count: Int, factor: Size) {
  require one.is_complete(factors, count), factor >= factors.size
  claim not one.splits_on(factor)

  if one is :split(_, branches) {
    prove every branch in branches { not branch.splits_on(factor) } by {
      splits_on_a_factor(branch, factors, count, factor)
    }
  }
}
