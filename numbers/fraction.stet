// Exact numbers of any size, which the package takes and returns.
import big { Integer, Nat }
import ./ratio { Ratio }
import ./whole { Positive }

part proofs/lowest_terms

// A fraction is kept in lowest terms, so `==` compares values. Use `compare` for their order.
pub type Fraction { pub readonly numerator: Integer, pub readonly denominator: Positive }
  claim if whole.is_gcd_right() { @is_in_lowest_terms() }

pub Fraction is Equal

pub spec fn Fraction.value(self) -> Ratio {
  Ratio { top: @numerator.value(), bottom: @denominator.value() }
}

spec fn Fraction.is_in_lowest_terms(self) -> Bool {
  whole.euclid(@numerator.magnitude.value(), @denominator.value()) == 1
}

pub proof fn equality_is_by_value(a: Fraction, b: Fraction) {
  require whole.is_gcd_right()

  claim (a == b) == a.value().same_as(b.value())

  a.numerator.equals_by_value(b.numerator)
  a.denominator.equals_by_value(b.denominator)
  if a.value().same_as(b.value()) { equal_values_have_one_denominator(a, b) }
}

pub fn Fraction.from_int(n: Int) -> Fraction {
  claim result.value().same_as(Ratio.of(n))

  Fraction.from_integer(Integer.from_int(n))
}

pub fn Fraction.from_integer(take n: Integer) -> Fraction {
  claim result.value().same_as(Ratio.of(n.value()))

  Fraction { numerator: n, denominator: whole.one() }
}

// `percent(90)` is 9/10.
pub fn Fraction.percent(n: Int) -> Fraction {
  claim result.value().same_as(Ratio { top: n, bottom: 100 })

  in_lowest_terms(Integer.from_int(n), Integer.from_int(100))
}

pub fn Fraction.from_decimal<D: Decimal>(amount: D) -> Fraction {
  in_lowest_terms(Integer.from_int(amount.units), power_of_ten(D.places))
}

// Returns none if the denominator is 0.
pub fn Fraction.from_ratio(numerator: Integer, denominator: Integer) -> Fraction? {
  claim (result is none) == (denominator.value() == 0)
  claim if result is some(quotient) {
    quotient.value().times(Ratio.of(denominator.value())).same_as(Ratio.of(numerator.value()))
  }

  if denominator.is_zero() { none } else { in_lowest_terms(numerator, denominator) }
}

pub fn in_lowest_terms(numerator: Integer, denominator: Integer) -> Fraction {
  require not denominator.is_zero()

  claim result.numerator.value() * denominator.value()
    == numerator.value() * result.denominator.value()

  reduced_by(numerator, denominator, whole.gcd(numerator, denominator))
}

// This is for a caller that has its own way to find the gcd.
internal fn reduced_by(numerator: Integer, denominator: Integer, gcd: Integer) -> Fraction {
  require not denominator.is_zero()
  proved require if whole.is_gcd_right() {
    gcd.value() == whole.euclid(numerator.magnitude.value(), denominator.magnitude.value())
  }

  claim result.numerator.value() * denominator.value()
    == numerator.value() * result.denominator.value()

  spec common = gcd.value()
  factor = if denominator.negative { gcd.neg() } else { gcd }
  top = whole.divide_exactly(numerator, factor)
  bottom: Positive = whole.divide_exactly(denominator, factor)
  proof if whole.is_gcd_right() {
    quotients_share_no_factor(top.magnitude.value(), bottom.value(), common)
  }

  Fraction { numerator: top, denominator: bottom }
}

pub fn Fraction.add(self, other: Fraction) -> Fraction {
  claim result.value().same_as(@value().plus(other.value()))

  numerator = @numerator.mul(other.denominator).add(other.numerator.mul(@denominator))
  in_lowest_terms(numerator, @denominator.mul(other.denominator))
}

pub fn Fraction.sub(self, other: Fraction) -> Fraction {
  claim result.value().same_as(@value().minus(other.value()))

  @add(Fraction { numerator: other.numerator.neg(), denominator: other.denominator })
}

pub fn Fraction.mul(self, other: Fraction) -> Fraction {
  claim result.value().same_as(@value().times(other.value()))

  in_lowest_terms(@numerator.mul(other.numerator), @denominator.mul(other.denominator))
}

// Returns none if the divisor is 0.
pub fn Fraction.div(self, divisor: Fraction) -> Fraction? {
  claim (result is none) == (divisor.numerator.value() == 0)
  claim if result is some(quotient) { quotient.value().times(divisor.value()).same_as(@value()) }

  Fraction.from_ratio(@numerator.mul(divisor.denominator), @denominator.mul(divisor.numerator))
}

// Returns -1, 0 or 1, as this number is less than, equal to or greater than the other.
pub fn Fraction.compare(self, other: Fraction) -> Int {
  claim (result < 0) == is_less(self, other) and (result > 0) == is_less(other, self)
  claim -1 <= result <= 1

  @numerator.mul(other.denominator).compare(other.numerator.mul(@denominator))
}

pub spec fn is_less(a: Fraction, b: Fraction) -> Bool {
  a.numerator.value() * b.denominator.value() < b.numerator.value() * a.denominator.value()
}

pub proof fn order_is_linear(a: Fraction, b: Fraction, c: Fraction) {
  claim if is_less(a, c) { is_less(a, b) or is_less(b, c) }
}

// Returns the nearest F64, or none if that would be infinite.
pub fn Fraction.to_float(self) -> F64? { @numerator.divide_to_float(@denominator) }

// Writes the number as a decimal with this many places. For a promise, round with `:ceiling`.
pub fn Fraction.to_fixed(self, places: Size, rounding: Round = :half_even) -> Text {
  units = @numerator.mul(power_of_ten(places)).div_rounded(@denominator, rounding)
    else panic("a denominator isn't 0")

  sign = if units.negative { "-" } else { "" }
  digits = units.magnitude.decimal().pad_start(places + 1, '0')
  point = digits.size - places
  if places == 0 { "{sign}{digits}" } else { "{sign}{digits[..point]}.{digits[point..]}" }
}

pub Fraction is Shown {
  fn text(self) -> Text {
    if @denominator == whole.one() { "{@numerator}" } else { "{@numerator}/{@denominator}" }
  }
}

pub Fraction is FromText {
  misfit = "must be a number such as 12, -0.75 or 2/3"

  // Reads a whole number, a decimal or a ratio, such as "12", "-0.75" or "2/3", of any length.
  fn read(text: Str) -> Fraction? {
    if text.cut('/') is (above, some(below)) {
      numerator = try Integer.parse_decimal(above, above.size)
      denominator = try Nat.parse_decimal(below, below.size)
      return Fraction.from_ratio(numerator, denominator.to_integer())
    }

    (before_point, after_point) = text.cut('.')
    decimals = after_point else ""
    if not decimals.bytes.all(byte => byte.is_digit()) { return none }
    units = try Integer.parse_decimal("{before_point}{decimals}", text.size)
    in_lowest_terms(units, power_of_ten(decimals.size))
  }
}

fn power_of_ten(exponent: Size) -> Integer { Integer.from_int(10).pow(exponent) }
