fn row_of(text: Str) -> Row {
  Row.of(text.words().map(word => Fraction.parse(word) else panic("a test's chance is valid")))
}

fn wrong_total(text: Str) -> Text? {
  _ = row_of(text) catch e { return "{e.total}" }
  none
}

test "a row that totals one is accepted, however it's written" {
  expect wrong_total(each("1", "0 1", "1/3 1/3 1/3", "0.1 0.2 0.7", "50% 1/6 1/3")) is none
}

test "a row is refused if it's off by any amount" {
  expect wrong_total("0.33 0.33 0.33") == "99/100"
  expect wrong_total("0.5 0.500000000000000000001")
    == "1000000000000000000001/1000000000000000000000"
  expect wrong_total("30 70") == "100"
  expect wrong_total(each("", "0 0")) == "0"
}

test "a row of twelfths is accepted exactly when there are twelve" {
  (a, b) = (each(0..=13), each(0..=13))
  expect (wrong_total("{a}/12 {b}/12") is none) == (a + b == 12)
}

test "a table's scale is the least that makes every chance whole" {
  var rows = Map<List<Size>, Row>()
  rows[[0]] = row_of("25% 75%")
  rows[[1]] = row_of("1/6 5/6")
  expect Table.of([0], rows).scale.to_u64() == 12
}
