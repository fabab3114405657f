// Fractions for claims to use. They're added and multiplied as at school, with nothing canceled and
// no division, and share no code with the fractions that the program runs on.

pub spec data Ratio { part: Int, whole: Int }

pub spec fn Ratio.of(number: Int) -> Ratio { Ratio { part: number, whole: 1 } }

// Nothing equals a ratio whose whole is zero.
pub spec fn Ratio.equals(self, other: Ratio) -> Bool {
  @whole > 0 and other.whole > 0 and @part * other.whole == other.part * @whole
}

pub spec fn Ratio.plus(self, other: Ratio) -> Ratio {
  Ratio { part: @part * other.whole + other.part * @whole, whole: @whole * other.whole }
}

pub spec fn Ratio.times(self, other: Ratio) -> Ratio {
  Ratio { part: @part * other.part, whole: @whole * other.whole }
}

pub spec fn Ratio.over(self, other: Ratio) -> Ratio {
  Ratio { part: @part * other.whole, whole: @whole * other.part }
}

// What a forecast of this chance multiplies by, if the chance is usually `usual`.
pub spec fn Ratio.shift_from(self, usual: Ratio) -> Ratio {
  if @part == 0 { Ratio.of(0) } else { @over(usual) }
}

pub spec fn Ratio.total(terms: [Ratio]) -> Ratio {
  claim if every term in terms { term.whole > 0 } { result.whole > 0 }

  last = terms.last() else return Ratio.of(0)
  Ratio.total(terms[..terms.size - 1]).plus(last)
}

// Fractions that have a common denominator add up as their numerators do.
pub proof fn total_over_common_whole(terms: [Ratio], parts: [Int], whole: Int) {
  require terms.size == parts.size, whole > 0
  require every at, term in terms { term.equals(Ratio { part: parts[at], whole }) }
  claim Ratio.total(terms).equals(Ratio { part: parts.sum(), whole })

  if terms.last() is some(last) {
    count = terms.size - 1
    total_over_common_whole(terms[..count], parts[..count], whole)
  }
}

pub proof fn total_of_multiples(terms: [Ratio], others: [Ratio], multiplier: Ratio) {
  require terms.size == others.size, multiplier.whole > 0
  require every at, term in terms { term.equals(multiplier.times(others[at])) }
  claim Ratio.total(terms).equals(multiplier.times(Ratio.total(others)))

  if terms.last() is some(last) {
    count = terms.size - 1
    total_of_multiples(terms[..count], others[..count], multiplier)
    sum_of_multiples(
      Ratio.total(terms[..count]),
      last,
      Ratio.total(others[..count]),
      others[count],
      multiplier,
    )
  }
}

proof fn sum_of_multiples(a: Ratio, b: Ratio, x: Ratio, y: Ratio, multiplier: Ratio) {
  require a.equals(multiplier.times(x)), b.equals(multiplier.times(y)), multiplier.whole > 0
  claim a.plus(b).equals(multiplier.times(x.plus(y)))
}

pub proof fn times_of_equals(a: Ratio, b: Ratio, same_a: Ratio, same_b: Ratio) {
  require a.equals(same_a), b.equals(same_b)
  claim a.times(b).equals(same_a.times(same_b))
}

pub proof fn over_of_equals(a: Ratio, b: Ratio, same_a: Ratio, same_b: Ratio) {
  require a.equals(same_a), b.equals(same_b), same_b.part > 0
  claim a.over(b).equals(same_a.over(same_b))
}

pub proof fn divisor_is_positive(quotient: Ratio, a: Ratio, b: Ratio) {
  require quotient.equals(a.over(b)), a.whole > 0
  claim b.part > 0
}

pub proof fn equals_both(a: Ratio, b: Ratio, same: Ratio) {
  require a.equals(same), b.equals(same)
  claim a.equals(b)
}

// A common denominator cancels when one fraction is divided by another.
pub proof fn common_whole_cancels(a: Ratio, b: Ratio, a_part: Int, b_part: Int, whole: Int) {
  require a.equals(Ratio { part: a_part, whole }), b.equals(Ratio { part: b_part, whole })
  require b_part > 0
  claim a.over(b).equals(Ratio { part: a_part, whole: b_part })
}
