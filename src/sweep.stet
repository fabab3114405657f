// Lays a network out from one end to the other. If a long model is eliminated in that order, its
// tables only span its width. A greedy rule starts in many places at once, and the gaps that it
// opens have two edges each, which makes far larger tables where they meet.
import ./graph { Graph }
import ./network { all_but, lists_all_but }

pub fn order(graph: Graph, target: Size) -> List<Size> {
  proved require target < graph.factor_count()
  claim never panics
  claim lists_all_but(result, graph.factor_count(), target)

  counts = count_followers(graph, target)
  all_but(graph.factor_count(), target).sorted_by(factor => -counts[factor])
}

// Returns how many factors come after each one in the sweep. Parts of the network that aren't
// linked have no table in common, so each is counted by itself.
fn count_followers(graph: Graph, target: Size) -> List<Size> {
  proved require target < graph.factor_count()
  claim never panics
  claim result.size == graph.factor_count()

  var counts = List<Size>.filled(graph.factor_count(), 0)
  var is_swept = List.filled(graph.factor_count(), false)
  for first in 0..graph.factor_count() {
    if is_swept[first] { continue }

    // The target is never eliminated, and is in every table once the sweep has passed it. So the
    // sweep finishes at the end that's nearer to it.
    start = if nearest_first(graph, first).has(target) { target } else { first }
    finish = farthest(graph, farthest(graph, start))
    for count, factor in nearest_first(graph, finish) {
      counts[factor] = count
      is_swept[factor] = true
    }
  }

  counts
}

fn farthest(graph: Graph, start: Size) -> Size {
  proved require start < graph.factor_count()

  nearest_first(graph, start).last() else panic("the start is always found")
}

// Lists the start, and every factor that some path of links leads to from it.
fn nearest_first(graph: Graph, start: Size) -> List<Size> {
  proved require start < graph.factor_count()
  claim never panics
  claim result.size > 0 and every factor in result { factor < graph.factor_count() }

  var found: List<Size> = [start], seen = Set.of([start])
  for at in 0..graph.factor_count() {
    factor = found.get(at) else break
    for neighbor in graph.neighbors[factor] {
      if seen.add(neighbor) { found.push(neighbor) }
    }
  }

  found
}
