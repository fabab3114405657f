// Orders the factors by eliminating whichever one looks cheapest next.
import ./graph { Graph }
import ./network { all_but, lists_all_but }

// How to pick the next factor. Eliminating one makes a table over it and its neighbors, and so
// links those neighbors to each other.
pub table Rule      | title: Str {
  min_fill          | "fewest new links"
  weighted_min_fill | "lightest new links"
  min_size          | "smallest table"
}

pub fn order(rule: Rule, start: Graph, target: Size) -> List<Size> {
  proved require target < start.factor_count()
  claim never panics
  claim lists_all_but(result, start.factor_count(), target)

  count = start.factor_count()
  var graph = copy start, chosen = List<Size>()
  var costs = List.filled_by(count, factor => rule.cost(graph, factor))
  var remaining = all_but(count, target)
  while remaining.find_min_by(factor => costs[factor]) is some(cheapest) {
    invariant lists_all_but(chosen + remaining, count, target)
    invariant graph.factor_count() == count and costs.size == count

    factor = remaining.remove(cheapest)
    chosen.push(factor)
    for changed in graph.eliminate(factor) { costs[changed] = rule.cost(graph, changed) }
  }

  chosen
}

// A factor with this many neighbors is left for later, since comparing each pair of them is slow,
// and its table would be far too large.
const hub_neighbors = 64

// The second number breaks ties.
fn Rule.cost(self, graph: Graph, factor: Size) -> (F64, F64) {
  size = graph.table_size(factor)
  if graph.neighbors[factor].size >= hub_neighbors { return (F64.infinity(), size) }
  links = graph.missing_links(graph.neighbors[factor].keys())
  match self {
    :min_fill => (F64(links.size), size)
    :weighted_min_fill =>
      (links.sum(((a, b)) => graph.state_counts[a] * graph.state_counts[b]), size)
    :min_size => (size, F64(links.size))
  }
}
