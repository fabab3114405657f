// Chooses the order in which factors are eliminated. Finding the best is NP-hard, so this tries
// several methods, and keeps the order whose tables are smallest.
import ./graph { Graph }
import ./greedy { Rule }
import ./network { Network, all_but, lists_all_but }
import ./outline { Outline }
import ./sweep
import ./workload { count_entries }

pub type Method = greedy(Rule) | declared | sweep

pub fn Method.title(self) -> Str {
  match self {
    :greedy(rule) => rule.title
    :declared => "as declared"
    :sweep => "from end to end"
  }
}

// `entries` counts those of every table that compiling in this order makes, so the program has at
// most that many steps. It has no effect on the answers.
pub data Plan { method: Method, order: List<Size>, entries: F64 }

pub fn choose(network: Network) -> Plan {
  claim never panics
  claim terminates
  claim network.is_elimination_order(result.order)

  // The plan's count is that of its own order, and the declared order's is never lower.
  claim identical(result.entries, count_entries(Outline.of(network), result.order))
  claim not (count_entries(Outline.of(network), all_but(network.factors.size, network.target))
    < result.entries)

  best_plan(Outline.of(network), network.target)
}

fn best_plan(outline: Outline, target: Size) -> Plan {
  proved require target < outline.factor_count()
  claim lists_all_but(result.order, outline.factor_count(), target)
  claim identical(result.entries, count_entries(outline, result.order))
  claim not (count_entries(outline, all_but(outline.factor_count(), target)) < result.entries)

  graph = Graph.of(outline)

  // The first wins a tie, so put a new method last, where it only changes a program for the better.
  var plans =
    Rule.all.map(rule => Plan.of(outline, :greedy(rule), greedy.order(rule, graph, target)))
  plans.push(Plan.of(outline, :declared, all_but(outline.factor_count(), target)))
  plans.push(Plan.of(outline, :sweep, sweep.order(graph, target)))
  plans.min_by(plan => plan.entries) else panic("there's at least one plan")
}

fn Plan.of(outline: Outline, method: Method, take order: List<Size>) -> Plan {
  proved require every factor in order { factor < outline.factor_count() }
  claim result.order == old order
    and identical(result.entries, count_entries(outline, result.order))

  Plan { method, entries: count_entries(outline, order), order }
}
