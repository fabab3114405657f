fn linked(count: Size, links: [(Size, Size)]) -> List<Set<Size>> {
  var neighbors = List.filled(count, Set<Size>())
  for (a, b) in links {
    neighbors[a].add(b)
    neighbors[b].add(a)
  }

  neighbors
}

test "a chain is swept along its links, to the end that's nearer the target" {
  chain = linked(5, [(3, 0), (0, 4), (4, 1), (1, 2)])
  expect countdown(chain, each(3, 0)) == [1, 3, 4, 0, 2]
  expect countdown(chain, each(1, 2)) == [3, 1, 0, 4, 2]
}

test "a part that isn't linked to the target is swept too" {
  expect countdown(linked(6, [(0, 4), (4, 2), (1, 5)]), 5) == [0, 1, 2, 0, 1, 0]
}
