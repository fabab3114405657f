import ./factors { parse_factor }

fn for_rain() -> Builder { Builder([parse_factor([], "rain", "low high")]) }

fn Builder.number(edit self, value: u64) -> Register { @emit(:constant(Nat.from_u64(value))) }

test "the same work is only written once" {
  var builder = for_rain()
  (a, b) = (builder.emit(:input(0, 0)), builder.emit(:input(0, 1)))
  expect builder.emit(:input(0, 0)) == a
  expect builder.apply(:add, a, b) == builder.apply(:add, b, a)
  expect builder.apply(:add, a, b) != builder.apply(:multiply, a, b)
  expect builder.steps.size == 4
}

test "zero and one need no steps" {
  var builder = for_rain()
  (zero, one, input) = (builder.number(0), builder.number(1), builder.emit(:input(0, 0)))
  expect builder.apply(:add, input, zero) == input
  expect builder.apply(:multiply, one, input) == input
  expect builder.apply(:multiply, input, zero) == zero
  expect builder.steps.size == 3
}

test "arithmetic on constants is done in advance" {
  var builder = for_rain()
  (three, four) = (builder.number(3), builder.number(4))
  expect builder.apply(:add, three, four) == builder.number(7)
  expect builder.apply(:multiply, three, four) == builder.number(12)
}
