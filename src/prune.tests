import ./factors { parse_factor }

test "a step goes if only unneeded steps use it, and the rest are renumbered" {
  program = Program {
    factors: [parse_factor([], "rain", "low high")],
    target: 0,
    steps: [
      :input(0, 0),
      :input(0, 1),
      :apply(:add, 0, 1),
      :apply(:add, 1, 1),
      :apply(:multiply, 2, 3),
    ],
    outputs: [3, 1],
  }

  expect prune(program)
    == Program { ..program, steps: [:input(0, 1), :apply(:add, 0, 0)], outputs: [1, 0] }
}
