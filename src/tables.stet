// Tables of chances. A table has a row for each combination of its causes' states, and a row has a
// chance for each state of the table's own factor.
import big { Nat }
import ./fraction { Fraction }
import ./lines { Mistake }
import ./spec/ratio { Ratio }

pub spec fn school_sum(chances: [Fraction]) -> Ratio {
  claim result.whole > 0 and result == Ratio.total(chances.map(chance => chance.ratio()))

  last = chances.last() else return Ratio.of(0)
  school_sum(chances[..chances.size - 1]).plus(last.ratio())
}

pub spec fn totals_one(chances: [Fraction]) -> Bool { school_sum(chances).equals(Ratio.of(1)) }

pub type Row { pub readonly chances: List<Fraction> }
  // Every row of every table totals exactly one.
  claim totals_one(@chances)

pub fn parse_chance(word: Str) -> Fraction {
  Fraction.parse(word)
    else fail Mistake { message: "`{word}` isn't a chance, such as 0.25, 25% or 1/4" }
}

pub data WrongTotal { total: Fraction }

pub fn Row.of(chances: [Fraction]) -> Row {
  // A row is refused exactly when it doesn't total one, and is never adjusted to fit.
  claim succeeds == totals_one(chances)
  claim if succeeds { result.chances == chances }

  var total = Fraction.zero()
  for at, chance in chances {
    invariant total.is_ratio(school_sum(chances[..at]).part, school_sum(chances[..at]).whole)

    total = total.add(chance)
  }

  if not total.is_one() { fail WrongTotal { total } }
  Row { chances }
}

// The compiled program works in whole numbers. It uses each chance's *weight*, which is the chance
// times its table's `scale`. The scales cancel when one weight is divided by another.
pub type Table {
  pub readonly causes: List<Size>,
  pub readonly rows: Map<List<Size>, Row>,  // The key has a state for each cause.
  pub readonly scale: Nat,
}
  // No chance is rounded to make its weight.
  claim @scale.value() > 0
  claim every _, row in @rows { makes_whole(@scale.value(), row.chances) }

pub spec fn makes_whole(scale: Int, chances: [Fraction]) -> Bool {
  every chance in chances { scale % chance.denominator.value() == 0 }
}

pub fn Table.of(take causes: List<Size>, take rows: Map<List<Size>, Row>) -> Table {
  claim result.causes == old causes and identical(result.rows, old rows)

  scale = common_denominator(rows.values().flat_map(row => row.chances))
  Table { causes, rows, scale }
}

pub fn common_denominator(chances: [Fraction]) -> Nat {
  claim result.value() > 0 and makes_whole(result.value(), chances)

  var scale = Nat.from_u64(1)
  for chance in chances { scale = chance.extend_scale(scale) }
  scale
}
