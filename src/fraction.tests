fn parsed(text: Str) -> Text? { Fraction.parse(text).map(fraction => "{fraction}") }

test "a decimal, a percentage and a fraction are read in lowest terms" {
  expect parsed(each("0.25", ".250", "25%", "25.0%", "1/4", "25/100")) == "1/4"
  expect parsed(each("1", "1.0", "100%", "7/7")) == "1"
  expect parsed(each("0", "0.00", "0%", "0/3")) == "0"
}

test "no digit is rounded away" {
  expect parsed("0.3333333333333333333333333")
    == "3333333333333333333333333/10000000000000000000000000"
}

test "anything else is refused" {
  expect parsed(each("", ".", "%", "-0.5", "+1", "1/0", "0/0", "1/", "/2", "1/2/3")) is none
  expect parsed(each("0,5", "1e-3", "0.5.1", "1/2%", "5%%", "0.5/2", "half", " 1")) is none
}

test "a percentage is rounded, but never to a certainty" {
  (chance, shown) = each(
    ("0", "0.0%"),
    ("0.0004", "<0.1%"),
    ("0.0006", "0.1%"),
    ("1/16", "6.2%"),
    ("3/16", "18.8%"),
    ("2/3", "66.7%"),
    ("0.9996", ">99.9%"),
    ("1", "100.0%"),
  )
  expect Fraction.parse(chance)?.percent() == shown
}
