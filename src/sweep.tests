import ./graph { linked }

test "a chain is swept along its links, to the end that's nearer the target" {
  chain = linked(5, [(3, 0), (0, 4), (4, 1), (1, 2)])
  expect count_followers(chain, each(3, 0)) == [1, 3, 4, 0, 2]
  expect count_followers(chain, each(1, 2)) == [3, 1, 0, 4, 2]
  expect order(chain, 0) == [2, 1, 4, 3] and order(chain, 2) == [3, 0, 4, 1]
}

test "a part that isn't linked to the target is swept too" {
  parts = linked(6, [(0, 4), (4, 2), (1, 5)])
  expect count_followers(parts, 5) == [0, 1, 2, 0, 1, 0]
  expect order(parts, 5) == [2, 1, 4, 0, 3]
}
