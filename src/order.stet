// Chooses the order in which factors are eliminated. Finding the best is NP-hard, so this tries
// several methods on the network's graph, and keeps the order whose tables are smallest.
import ./network { Network, lists_all_but }
import ./outline { Outline }
import ./sweep
import ./workload { count_entries }

// How to pick the next factor. Eliminating one makes a table over it and its neighbors, and so
// links those neighbors to each other.
pub table Rule      | title: Str {
  min_fill          | "fewest new links"
  weighted_min_fill | "lightest new links"
  min_size          | "smallest table"
}

pub type Method = greedy(Rule) | declared | sweep

pub fn Method.title(self) -> Str {
  match self {
    :greedy(rule) => rule.title
    :declared => "as declared"
    :sweep => "from end to end"
  }
}

// `entries` counts those of every table that compiling in this order makes, so the program has at
// most that many steps. It has no effect on the answers.
pub data Plan { method: Method, order: List<Size>, entries: F64 }

pub fn choose(network: Network) -> Plan {
  claim never panics
  claim terminates
  claim network.is_elimination_order(result.order)

  // The plan's count is that of its own order, and the declared order's is never lower.
  claim identical(result.entries, count_entries(Outline.of(network), result.order))
  claim not (count_entries(
    Outline.of(network),
    declared_order(network.factors.size, network.target),
  ) < result.entries)

  best_plan(Outline.of(network), network.target)
}

fn declared_order(count: Size, target: Size) -> List<Size> {
  proved require target < count
  claim lists_all_but(result, count, target) and result.is_sorted()

  var order = List.filled_by(count, factor => Size(factor))
  _ = order.remove(target)
  order
}

fn best_plan(outline: Outline, target: Size) -> Plan {
  proved require target < outline.factor_count()
  claim lists_all_but(result.order, outline.factor_count(), target)
  claim identical(result.entries, count_entries(outline, result.order))
  claim not (count_entries(outline, declared_order(outline.factor_count(), target))
    < result.entries)

  graph = Graph.of(outline)
  declared = declared_order(outline.factor_count(), target)
  countdown = sweep.countdown(graph.neighbors, target)
  swept = declared.sorted_by(factor => -countdown[factor])
  prove lists_all_but(swept, outline.factor_count(), target)

  // The first wins a tie, so put a new method last, where it only changes a program for the better.
  var plans = Rule.all.map(rule => Plan.of(outline, :greedy(rule), follow(rule, graph, target)))
  plans.push(Plan.of(outline, :declared, declared))
  plans.push(Plan.of(outline, :sweep, swept))
  plans.min_by(plan => plan.entries) else panic("there's at least one plan")
}

fn Plan.of(outline: Outline, method: Method, take order: List<Size>) -> Plan {
  proved require every factor in order { factor < outline.factor_count() }
  claim result.order == old order
    and identical(result.entries, count_entries(outline, result.order))

  Plan { method, entries: count_entries(outline, order), order }
}

fn follow(rule: Rule, start: Graph, target: Size) -> List<Size> {
  proved require target < start.state_counts.size
  claim never panics
  claim lists_all_but(result, start.state_counts.size, target)

  count = start.state_counts.size
  var graph = copy start, order = List<Size>()
  var costs = List.filled_by(count, factor => graph.cost(rule, factor))
  var remaining = declared_order(count, target)
  while remaining.find_min_by(factor => costs[factor]) is some(cheapest) {
    invariant lists_all_but(order + remaining, count, target)
    invariant graph.state_counts.size == count and costs.size == count

    factor = remaining.remove(cheapest)
    order.push(factor)
    for changed in graph.eliminate(factor) { costs[changed] = graph.cost(rule, changed) }
  }

  order
}

// Two factors are neighbors if they're in some table together.
type Graph { state_counts: List<F64>, neighbors: List<Set<Size>> }
  claim @neighbors.size == @state_counts.size
  claim every around in @neighbors {
    every other in around { other < @state_counts.size }
  }

spec fn Graph.has_all(self, group: [Size]) -> Bool {
  every factor in group { factor < @state_counts.size }
}

fn Graph.of(outline: Outline) -> Graph {
  claim never panics
  claim result.state_counts.size == outline.factor_count()

  var graph = Graph {
    state_counts: outline.state_counts,
    neighbors: outline.state_counts.map(_ => Set<Size>()),
  }

  for factor, own in outline.causes {
    for (a, b) in graph.missing_links(own + [factor]) { graph.link(a, b) }
  }

  graph
}

fn Graph.link(edit self, a: Size, b: Size) {
  proved require a < @state_counts.size, b < @state_counts.size
  claim @state_counts.size == (old self).state_counts.size

  @neighbors[a].add(b)
  @neighbors[b].add(a)
}

fn Graph.missing_links(self, group: [Size]) -> List<(Size, Size)> {
  proved require @has_all(group)
  claim never panics
  claim every link in result { link.0 < @state_counts.size and link.1 < @state_counts.size }

  var links = List<(Size, Size)>()
  for at, a in group {
    for b in group[..at] {
      if not @neighbors[a].has(b) { links.push((a, b)) }
    }
  }

  links
}

fn Graph.table_size(self, factor: Size) -> F64 {
  var size = @state_counts[factor]
  for neighbor in @neighbors[factor] { size *= @state_counts[neighbor] }
  size
}

// A factor with this many neighbors is left for later, since comparing each pair of them is slow,
// and its table would be far too large.
const hub_neighbors = 64

// The second number breaks ties.
fn Graph.cost(self, rule: Rule, factor: Size) -> (F64, F64) {
  size = @table_size(factor)
  if @neighbors[factor].size >= hub_neighbors { return (F64.infinity(), size) }
  links = @missing_links(@neighbors[factor].keys())
  match rule {
    :min_fill => (F64(links.size), size)
    :weighted_min_fill => (links.sum(((a, b)) => @state_counts[a] * @state_counts[b]), size)
    :min_size => (size, F64(links.size))
  }
}

// Returns the factors whose costs may have changed.
fn Graph.eliminate(edit self, factor: Size) -> Set<Size> {
  proved require factor < @state_counts.size
  claim never panics
  claim @state_counts.size == (old self).state_counts.size
  claim every changed in result { changed < @state_counts.size }

  around = replace(edit @neighbors[factor], Set()).into_list()
  for neighbor in around { @neighbors[neighbor].swap_remove(factor) }
  var changed = Set.of(around)
  for (a, b) in @missing_links(around) {
    @link(a, b)
    changed.add_all(@neighbors[a].intersection(@neighbors[b]))
  }

  changed
}
