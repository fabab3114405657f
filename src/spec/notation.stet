// What a written chance means, for claims to use.
import ./ratio { Ratio }

// The value of a fraction, a percentage or a decimal, or none if the text isn't one of those.
pub spec fn written_value(text: [u8]) -> Ratio? {
  if text.cut('/') is (above, some(below)) {
    if not is_number(above) or not is_number(below) or value_of_digits(below, 10) == 0 {
      return none
    }

    return Ratio { part: value_of_digits(above, 10), whole: value_of_digits(below, 10) }
  }

  if text.last() != '%' { return decimal_value(text) }
  percent = decimal_value(text[..text.size - 1]) else return none
  percent.over(Ratio.of(100))
}

// There may be no digits on one side of the point, as in .5.
pub spec fn decimal_value(text: [u8]) -> Ratio? {
  (units, after_point) = text.cut('.')
  places = after_point else ""
  if not is_number(units + places) { return none }
  Ratio.of(value_of_digits(units, 10))
    .plus(Ratio { part: value_of_digits(places, 10), whole: pow10(places.size) })
}

pub spec fn is_number(text: [u8]) -> Bool {
  text.size > 0 and every c in text { '0' <= c <= '9' }
}

// Leaving out the point multiplies a decimal by ten for each of its places.
pub proof fn without_the_point(units: [u8], places: [u8]) {
  claim value_of_digits(units + places, 10)
    == value_of_digits(units, 10) * pow10(places.size) + value_of_digits(places, 10)

  if places.size > 0 { without_the_point(units, places[..places.size - 1]) }
}
