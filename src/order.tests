import random
import ./factors { Factor }
import ./tables { Table }

// Only the shape matters here, so the tables have no rows.
fn shaped(
  count: Size,
  target: Size,
  states: fn(Size) -> Size,
  causes: fn(Size) -> List<Size>,
) -> Network {
  Network {
    factors: List.filled_by(count, at => Factor {
      name: "f{at}",
      states: List.filled_by(states(at), state => "s{state}"),
    }),
    tables: List.filled_by(count, at => Table.of(causes(at), Map())),
    target,
  }
}

fn tangle(seed: u64) -> Network {
  var sizes = random.new(seed), links = random.new(~seed)
  shaped(
    14,
    13,
    _ => 2 + sizes.below(5),
    at => {
      List.filled_by(at, cause => Size(cause)).filter(_ => links.below(4) == 0)
    },
  )
}

test "a chain is eliminated from its ends toward the target" {
  chain = shaped(5, 2, _ => 2, at => if at == 0 { [] } else { [at - 1] })
  expect choose(chain) == Plan { rule: :min_fill, order: [0, 1, 4, 3], entries: 16.0 }
}

test "a cause of many effects goes after them" {
  count = each(10, 200)
  plan = choose(shaped(count, 1, _ => 2, at => if at == 0 { [] } else { [0] }))
  expect plan.order.last() == 0 and plan.entries == F64(4 * (count - 1))
}

test "each rule beats the others on some network" {
  rule = each(Rule.all)
  expect any seed in 0..100 {
    network = tangle(u64(seed))
    plan = choose(network)
    plan.rule == rule
      and Rule.all.count(other => follow(other, network).entries <= plan.entries) == 1
  }
}

test "each choice is the cheapest when the costs are worked out afresh" (seed: u64, rule: Rule) {
  network = tangle(seed)
  order = follow(rule, network).order
  expect order.sorted() == List.filled_by(13, factor => Size(factor))
  var graph = Graph.of(network)
  for at, factor in order {
    expect order[at..].min_by(other => graph.cost(rule, other)) == factor
    _ = graph.eliminate(factor)
  }
}
