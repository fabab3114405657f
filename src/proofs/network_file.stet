// Why the tables of a file that's accepted are whole.
part of network_file

// Where the labels first differ, `a` has the earlier state.
spec fn comes_before(a: [Size], b: [Size]) -> Bool {
  a.size == b.size and any at in 0..a.size {
    a[at] < b[at] and every earlier in 0..at { a[earlier] == b[earlier] }
  }
}

proof fn first_difference(a: [Size], b: [Size]) {
  require a.size == b.size
  claim a == b or comes_before(a, b) or comes_before(b, a)

  if a.size > 0 { first_difference(a[..a.size - 1], b[..b.size - 1]) }
}
