test "a result is kept while a later step or an output still needs it" {
  steps: List<Step> = [
    :constant(Nat.from_u64(3)),
    :apply(:multiply, 0, 0),
    :apply(:add, 1, 1),
    :apply(:add, 2, 0),
    :apply(:multiply, 3, 1),
  ]
  expect evaluate(steps, [3, 1, 3], [], Map()).map(number => "{number}") == ["21", "9", "21"]
}
