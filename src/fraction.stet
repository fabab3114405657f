// Exact fractions of any size, which are never negative.
import big { Nat }
import system
import ./spec/notation { decimal_value, written_value }
import ./spec/ratio { Ratio }

pub type Fraction { pub readonly numerator: Nat, pub readonly denominator: Nat }
  claim @denominator.value() > 0

pub spec fn Fraction.ratio(self) -> Ratio {
  Ratio { part: @numerator.value(), whole: @denominator.value() }
}

// The fraction equals `part / whole`.
pub spec fn Fraction.is_ratio(self, part: Int, whole: Int) -> Bool {
  whole > 0 and @numerator.value() * whole == part * @denominator.value()
}

pub spec fn Fraction.is_written_as(self, text: [u8]) -> Bool {
  written_value(text) is some(value) and @ratio().equals(value)
}

// Returns `part / whole` in lowest terms, or none if `whole` is zero.
pub fn Fraction.of(part: Nat, whole: Nat) -> Fraction? {
  claim (result is none) == (whole.value() == 0)
  claim if result is some(fraction) { fraction.is_ratio(part.value(), whole.value()) }

  if whole.is_zero() { return none }
  common = part.gcd(whole)
  Fraction { numerator: exact_quotient(part, common), denominator: exact_quotient(whole, common) }
}

pub fn Fraction.zero() -> Fraction {
  Fraction { numerator: Nat.zero(), denominator: Nat.from_u64(1) }
}

pub fn Fraction.is_one(self) -> Bool { @numerator.compare(@denominator) == 0 }

pub fn Fraction.add(self, other: Fraction) -> Fraction {
  claim result.is_ratio(
    @numerator.value() * other.denominator.value() + other.numerator.value() * @denominator.value(),
    @denominator.value() * other.denominator.value(),
  )

  part = @numerator.mul(other.denominator).add(other.numerator.mul(@denominator))
  Fraction.of(part, @denominator.mul(other.denominator)) else panic("no denominator is zero")
}

// Returns the least multiple of `scale` that gives a whole number when the fraction multiplies it.
pub fn Fraction.extend_scale(self, scale: Nat) -> Nat {
  proved require scale.value() > 0
  claim result.value() > 0
  claim result.value() % scale.value() == 0 and result.value() % @denominator.value() == 0

  missing = Fraction.of(scale, @denominator) else panic("no denominator is zero")
  scale.mul(missing.denominator)
}

// Returns the fraction times `scale`, which has to be a multiple of its denominator.
pub fn Fraction.scaled(self, scale: Nat) -> Nat {
  proved require scale.value() % @denominator.value() == 0
  claim never panics except ["deep recursion"]
  claim result.value() * @denominator.value() == @numerator.value() * scale.value()
  claim result.value() == @numerator.value() * scale.value() / @denominator.value()

  @numerator.mul(exact_quotient(scale, @denominator))
}

// Reads a number such as 1, 0.25, 25% or 1/4, without rounding it.
pub fn Fraction.parse(text: Str) -> Fraction? {
  claim (result is none) == (written_value(text) is none)
  claim if result is some(fraction) { fraction.is_written_as(text) }

  if text.cut('/') is (above, some(below)) {
    return Fraction.of(try parse_whole(above), try parse_whole(below))
  }

  if text.strip_suffix("%") is some(percent) { return parse_decimal(percent, shift: 2) }
  parse_decimal(text, shift: 0)
}

// Reads any number of digits, and nothing else.
pub fn parse_whole(digits: Str) -> Nat? { Nat.parse_decimal(digits, system.no_limit) }

// Reads a decimal, and moves its point `shift` places to the left.
fn parse_decimal(text: Str, shift: u8) -> Fraction? {
  claim (result is none) == (decimal_value(text) is none)
  claim if result is some(fraction) and decimal_value(text) is some(value) {
    fraction.is_ratio(value.part, value.whole * pow10(shift))
  }

  (whole, after_point) = text.cut('.')
  places = after_point else ""
  proof notation.without_the_point(whole, places)
  proof pow10_of_sum(places.size, shift)
  proof power_of_ten(places.size + shift)
  Fraction.of(try parse_whole("{whole}{places}"), Nat.from_u64(10).pow(places.size + shift))
}

proof fn power_of_ten(places: Int) { claim big.power(10, places) == pow10(places) }

fn exact_quotient(multiple: Nat, divisor: Nat) -> Nat {
  claim result.value() * divisor.value() == multiple.value()

  division = multiple.div_rem(divisor) else panic("a divisor is never zero")
  if not division.remainder.is_zero() { panic("a divisor leaves no remainder") }
  division.quotient
}

// A chance to the nearest tenth of a percent. Only a certainty is shown as 0.0% or 100.0%.
pub fn Fraction.percent(self) -> Text {
  require @numerator.compare(@denominator) <= 0

  rounded = @numerator.to_integer().mul_int(1000).div_rounded(@denominator.to_integer(), :half_even)
  tenths = rounded?.to_int() else panic("a chance is at most 1,000 tenths of a percent")
  if tenths == 0 and not @numerator.is_zero() { return "<0.1%" }
  if tenths == 1000 and not @is_one() { return ">99.9%" }
  "{tenths / 10}.{tenths % 10}%"
}

pub Fraction is Shown {
  fn text(self) -> Text {
    if @denominator.to_u64() == 1 { "{@numerator}" } else { "{@numerator}/{@denominator}" }
  }
}
