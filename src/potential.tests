import ./factors { parse_factor }
import ./steps { evaluate }

fn for_field() -> Builder {
  Builder([parse_factor([], "rain", "low high"), parse_factor([], "soil", "clay loam sand")])
}

fn numbers(edit builder: Builder, factor: Size, values: [u64]) -> Potential {
  :split(factor, values.map(value => Potential.leaf(builder.emit(:constant(Nat.from_u64(value))))))
}

// Works out the entry for these states of factors 0, 1 and so on.
fn Potential.entry(self, builder: Builder, states: [Size]) -> u64? {
  match self {
    :leaf(register) => evaluate(builder.steps, [register], [], Map())[0].to_u64()
    :split(factor, branches) => branches[states[factor]].entry(builder, states)
  }
}

test "entries are matched by their states, whatever order the factors are in" {
  var builder = for_field()
  (rain, soil) = (numbers(edit builder, 0, [2, 3]), numbers(edit builder, 1, [5, 7, 11]))
  rain_first = combine(edit builder, :multiply, rain, soil)
  soil_first = combine(edit builder, :add, soil, rain)
  both = combine(edit builder, :add, rain_first, soil_first)
  expect both.entry_count() == 6.0
  expect both.entry(builder, [0, 1]) == 2 * 7 + (2 + 7)
  expect both.entry(builder, [1, 2]) == 3 * 11 + (3 + 11)
}

test "summing a factor out adds up all of its states" {
  var builder = for_field()
  (rain, soil) = (numbers(edit builder, 0, [2, 3]), numbers(edit builder, 1, [5, 7, 11]))
  both = combine(edit builder, :multiply, rain, soil)
  sum = sum_out(edit builder, both, 1, 3)
  expect both.mentions(1) and sum.mentions(0) and not sum.mentions(1)
  expect sum.entry(builder, [1]) == 3 * (5 + 7 + 11)
}
