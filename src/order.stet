// Chooses the order in which factors are eliminated. Finding the best is NP-hard, so this tries
// several methods on the network's graph, and keeps the order whose tables are smallest.
import ./factors { Factor }
import ./network { Network, lists_all_but }
import ./sweep
import ./workload

// How to pick the next factor. Eliminating one makes a table over it and its neighbors, and so
// links those neighbors to each other.
pub table Rule      | title: Str {
  min_fill          | "fewest new links"
  weighted_min_fill | "lightest new links"
  min_size          | "smallest table"
}

pub type Method = greedy(Rule) | declared | sweep

pub fn Method.title(self) -> Str {
  match self {
    :greedy(rule) => rule.title
    :declared => "as declared"
    :sweep => "from end to end"
  }
}

// `entries` counts those of every table that compiling in this order makes, so the program has at
// most that many steps. It has no effect on the answers.
pub data Plan { method: Method, order: List<Size>, entries: F64 }

pub fn choose(network: Network) -> Plan {
  claim never panics
  claim terminates
  claim network.is_elimination_order(result.order)

  // The plan's count is that of its own order, and the declared order's is never lower.
  claim identical(result.entries, graph_of(network).entries(result.order))
  claim not (graph_of(network).entries(declared_order(network.factors.size, network.target))
    < result.entries)

  best_plan(graph_of(network), network.target)
}

fn declared_order(count: Size, target: Size) -> List<Size> {
  proved require target < count
  claim lists_all_but(result, count, target) and result.is_sorted()

  var order = List.filled_by(count, factor => Size(factor))
  _ = order.remove(target)
  order
}

fn graph_of(network: Network) -> Graph {
  state_counts: List<Size> = network.factors.map(factor => factor.states.size)
  Graph.of(state_counts, network.tables.map(own => varying(own.causes, network.factors)))
}

fn varying(causes: [Size], factors: [Factor]) -> List<Size> {
  proved require every cause in causes { cause < factors.size }
  claim never panics
  claim every cause in result { causes.has(cause) }

  causes.filter(cause => factors[cause].can_vary())
}

fn best_plan(graph: Graph, target: Size) -> Plan {
  proved require target < graph.state_counts.size
  claim lists_all_but(result.order, graph.state_counts.size, target)
  claim identical(result.entries, graph.entries(result.order))
  claim not (graph.entries(declared_order(graph.state_counts.size, target)) < result.entries)

  declared = declared_order(graph.state_counts.size, target)
  countdown = sweep.countdown(graph.neighbors, target)
  swept = declared.sorted_by(factor => -countdown[factor])
  prove lists_all_but(swept, graph.state_counts.size, target)

  // The first wins a tie, so put a new method last, where it only changes a program for the better.
  var plans = Rule.all.map(rule => follow(rule, graph, target))
  plans.push(graph.plan(:declared, declared))
  plans.push(graph.plan(:sweep, swept))
  plans.min_by(plan => plan.entries) else panic("there's at least one plan")
}

fn follow(rule: Rule, start: Graph, target: Size) -> Plan {
  proved require target < start.state_counts.size
  claim never panics
  claim lists_all_but(result.order, start.state_counts.size, target)
  claim identical(result.entries, start.entries(result.order))

  count = start.state_counts.size
  var graph = copy start, order = List<Size>()
  var costs = List.filled_by(count, factor => graph.cost(rule, factor))
  var remaining = declared_order(count, target)
  while remaining.find_min_by(factor => costs[factor]) is some(cheapest) {
    invariant lists_all_but(order + remaining, count, target)
    invariant graph.state_counts.size == count and costs.size == count

    factor = remaining.remove(cheapest)
    order.push(factor)
    for changed in graph.eliminate(factor) { costs[changed] = graph.cost(rule, changed) }
  }

  start.plan(:greedy(rule), order)
}

// Two factors are neighbors if they're in some table together.
type Graph { state_counts: List<F64>, causes: List<List<Size>>, neighbors: List<Set<Size>> }
  claim @causes.size == @state_counts.size and @neighbors.size == @state_counts.size
  claim every factor, own in @causes {
    every cause in own { cause < factor }
  }
  claim every around in @neighbors {
    every other in around { other < @state_counts.size }
  }

spec fn Graph.has_all(self, group: [Size]) -> Bool {
  every factor in group { factor < @state_counts.size }
}

fn Graph.of(state_counts: [Size], causes: [List<Size>]) -> Graph {
  proved require causes.size == state_counts.size
  proved require every factor, own in causes {
    every cause in own { cause < factor }
  }

  claim never panics
  claim result.state_counts.size == state_counts.size

  var graph = Graph {
    state_counts: state_counts.map(count => F64(count)),
    causes,
    neighbors: state_counts.map(_ => Set<Size>()),
  }

  for factor, own in causes {
    for (a, b) in graph.missing_links(own + [factor]) { graph.link(a, b) }
  }

  graph
}

fn Graph.entries(self, order: [Size]) -> F64 {
  proved require @has_all(order)

  workload.count_entries(@state_counts, @causes, order)
}

fn Graph.plan(self, method: Method, take order: List<Size>) -> Plan {
  proved require @has_all(order)
  claim result.order == old order and identical(result.entries, @entries(result.order))

  Plan { method, entries: @entries(order), order }
}

fn Graph.link(edit self, a: Size, b: Size) {
  proved require a < @state_counts.size, b < @state_counts.size
  claim @state_counts.size == (old self).state_counts.size

  @neighbors[a].add(b)
  @neighbors[b].add(a)
}

fn Graph.missing_links(self, group: [Size]) -> List<(Size, Size)> {
  proved require @has_all(group)
  claim never panics
  claim every link in result { link.0 < @state_counts.size and link.1 < @state_counts.size }

  var links = List<(Size, Size)>()
  for at, a in group {
    for b in group[..at] {
      if not @neighbors[a].has(b) { links.push((a, b)) }
    }
  }

  links
}

fn Graph.table_size(self, factor: Size) -> F64 {
  var size = @state_counts[factor]
  for neighbor in @neighbors[factor] { size *= @state_counts[neighbor] }
  size
}

// A factor with this many neighbors is left for later, since comparing each pair of them is slow,
// and its table would be far too large.
const hub_neighbors = 64

// The second number breaks ties.
fn Graph.cost(self, rule: Rule, factor: Size) -> (F64, F64) {
  size = @table_size(factor)
  if @neighbors[factor].size >= hub_neighbors { return (F64.infinity(), size) }
  links = @missing_links(@neighbors[factor].keys())
  match rule {
    :min_fill => (F64(links.size), size)
    :weighted_min_fill => (links.sum(((a, b)) => @state_counts[a] * @state_counts[b]), size)
    :min_size => (size, F64(links.size))
  }
}

// Returns the factors whose costs may have changed.
fn Graph.eliminate(edit self, factor: Size) -> Set<Size> {
  proved require factor < @state_counts.size
  claim never panics
  claim @state_counts.size == (old self).state_counts.size
  claim every changed in result { changed < @state_counts.size }

  around = replace(edit @neighbors[factor], Set()).into_list()
  for neighbor in around { @neighbors[neighbor].swap_remove(factor) }
  var changed = Set.of(around)
  for (a, b) in @missing_links(around) {
    @link(a, b)
    changed.add_all(@neighbors[a].intersection(@neighbors[b]))
  }

  changed
}
