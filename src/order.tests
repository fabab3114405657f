import random
import ./compiler
import ./model { Model }
import ./network_file
import ./outline { shaped, tangle, tangle_target }
import ./two_state { Chances, draw_file, draw_some }

test "a chain is eliminated from its ends toward the target" {
  chain = shaped(5, _ => 2, at => if at == 0 { [] } else { [at - 1] })
  expect best_plan(chain, 2)
    == Plan { method: :greedy(:min_fill), order: [0, 1, 4, 3], entries: 70.0 }
}

test "a network's plan comes from its causes, its numbers of states and its target" {
  file = """
    factor rain: low normal high
      0.3 0.5 0.2
    factor pests given rain: few many
      low: 0 1
      normal: 0.5 0.5
      high: 1 0
    factor yield given pests: poor good
      few: 0 1
      many: 1 0
    ask rain
    """
  (weights, inputs) = (3 + 6 + 4, 3 + 2 + 2)
  (products, sums) = (4 + (2 + 6) + (3 + 3), 4 + 6)
  expect choose(network_file.parse(file).network) == Plan {
    method: :greedy(:min_fill),
    order: [2, 1],
    entries: F64(weights + inputs + products + sums),
  }
}

test "a cause of many effects goes after them" {
  count = each(10, 200)
  plan = best_plan(shaped(count, _ => 2, at => if at == 0 { [] } else { [0] }), 1)
  expect plan.order.last() == 0 and plan.entries == F64(16 * count - 10)
}

test "each rule beats the others on some network" {
  rule = each(Rule.all)
  expect any seed in 0..100 {
    outline = tangle(u64(seed))
    plan = best_plan(outline, tangle_target)
    orders = Rule.all.map(other => greedy.order(other, Graph.of(outline), tangle_target))
    plan.method == :greedy(rule)
      and orders.count(order => count_entries(outline, order) <= plan.entries) == 1
  }
}

const week_count = 26

// Each factor is caused by itself the week before, and by its `same_week` causes in its own week.
// `position` says where a week's factor is declared.
fn season(same_week: [List<Size>], position: fn(Size, Size) -> Size) -> Outline {
  var causes = List.filled(week_count * same_week.size, List<Size>())
  for week in 0..week_count {
    for factor, others in same_week {
      edit own = causes[position(week, factor)]
      for other in others { own.push(position(week, other)) }
      if week > 0 { own.push(position(week - 1, factor)) }
    }
  }

  shaped(causes.size, _ => 2, at => causes[at])
}

test "however a season is declared, its order is about as good as week by week" (seed: u64) {
  var rng = random.new(seed)
  per_week = 8 + rng.below(3)
  same_week = List.filled_by(per_week, factor => {
    draw_some(edit rng, List.filled_by(factor, cause => cause), fewest: 1, most: 2)
  })

  by_week = season(same_week, (week, factor) => week * per_week + factor)
  by_factor = season(same_week, (week, factor) => factor * week_count + week)
  (asked_week, asked_factor) = (rng.below(week_count), rng.below(per_week))
  target = asked_week * per_week + asked_factor
  weekly = count_entries(by_week, all_but(week_count * per_week, target))
  expect best_plan(by_week, target).entries <= weekly
  expect best_plan(by_factor, asked_factor * week_count + asked_week).entries <= 10.0 * weekly
}

// Returns the plan's count, which decides whether `compile` warns, and the program's real size.
fn entries_and_steps(file: Str) -> (F64, F64) {
  network = network_file.parse(file).network
  plan = choose(network)
  (plan.entries, F64(compiler.compile(network, plan.order).steps.size))
}

test "a program never has more steps than its plan has entries" (seed: u64) {
  var rng = random.new(seed)
  (entries, steps) = entries_and_steps(Model.draw(edit rng).file())
  expect steps <= entries
}

// Up to 40 factors, whose causes are among the first few. No chance is zero and hardly two are
// alike, so the compiler finds few steps to leave out.
fn crowded_file(edit rng: random.Rng) -> Text {
  (count, cause_count) = (1 + rng.below(40), 1 + rng.below(9))
  draw_file(edit rng, count, Chances { least: 2, most: 10_001, total: 10_007 }, (edit own, at) => {
    draw_some(edit own, List.filled_by(min(at, cause_count), cause => cause), fewest: 0, most: 3)
  })
}

test "where few steps can be left out, a plan's count is near the program's size" (seed: u64) {
  var rng = random.new(seed)
  (entries, steps) = entries_and_steps(crowded_file(edit rng))
  expect steps <= entries <= 1.5 * steps
}
