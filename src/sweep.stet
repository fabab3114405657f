// Lays a network out from one end to the other. If a long model is eliminated in that order, its
// tables only span its width. A greedy rule starts in many places at once, and the gaps that it
// opens have two edges each, which makes far larger tables where they meet.

// Returns how many factors come after each one in the sweep. Parts of the network that aren't
// linked have no table in common, so each is counted by itself.
pub fn countdown(neighbors: [Set<Size>], target: Size) -> List<Size> {
  proved require are_factors(neighbors), target < neighbors.size
  claim never panics
  claim result.size == neighbors.size

  var counts = List<Size>.filled(neighbors.size, 0), is_swept = List.filled(neighbors.size, false)
  for first in 0..neighbors.size {
    if is_swept[first] { continue }

    // The target is never eliminated, and is in every table once the sweep has passed it. So the
    // sweep finishes at the end that's nearer to it.
    start = if nearest_first(neighbors, first).has(target) { target } else { first }
    finish = farthest(neighbors, farthest(neighbors, start))
    for count, factor in nearest_first(neighbors, finish) {
      counts[factor] = count
      is_swept[factor] = true
    }
  }

  counts
}

spec fn are_factors(neighbors: [Set<Size>]) -> Bool {
  every around in neighbors {
    every other in around { other < neighbors.size }
  }
}

fn farthest(neighbors: [Set<Size>], start: Size) -> Size {
  proved require are_factors(neighbors), start < neighbors.size

  nearest_first(neighbors, start).last() else panic("the start is always found")
}

// Lists the start, and every factor that some path of links leads to from it.
fn nearest_first(neighbors: [Set<Size>], start: Size) -> List<Size> {
  proved require are_factors(neighbors), start < neighbors.size
  claim never panics
  claim result.size > 0 and every factor in result { factor < neighbors.size }

  var found: List<Size> = [start], seen = Set.of([start])
  for at in 0..neighbors.size {
    factor = found.get(at) else break
    for neighbor in neighbors[factor] {
      if seen.add(neighbor) { found.push(neighbor) }
    }
  }

  found
}
