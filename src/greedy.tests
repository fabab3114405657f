import ./outline { tangle, tangle_target }

test "each choice is the cheapest when the costs are worked out afresh" (seed: u64, rule: Rule) {
  var graph = Graph.of(tangle(seed))
  chosen = order(rule, graph, tangle_target)
  expect chosen.sorted() == List.filled_by(13, factor => Size(factor))
  for at, factor in chosen {
    expect chosen[at..].min_by(other => rule.cost(graph, other)) == factor
    _ = graph.eliminate(factor)
  }
}
