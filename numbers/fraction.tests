import ../test/fractions { ratio }
import ../test/helpers { number }

type Denominator = Int where 1 <= it <= 1000
type Usd = Decimal(2)

test "equal values are equal however they're written" {
  expect number(each("-0.75", "-.750", "-3/4", "-06/8")) == ratio(3, -4)
  expect number(each("0", "-0.0", "+0.", "0/7")) == Fraction.from_int(0)
  expect Fraction.percent(90) == number("0.9")
  price: Usd = 12.50
  expect Fraction.from_decimal(price) == number("25/2")
}

test "text that isn't a number is refused" {
  text = each("", ".", "-", "-.", ".-5", "1.2.3", "1/0", "1/", "/2", "1/-2", "0.5/2", " 1", "1e3")
  expect Fraction.read(text) is none
}

test "a number reads back as it prints" (numerator: Int, denominator: Denominator) {
  expect number("{ratio(numerator, denominator)}") == ratio(numerator, denominator)
}

test "a long number loses no digits" {
  digits = "7".repeat(6000)
  expect "{number(digits)}" == digits
  expect number("0.{digits}").to_fixed(6000) == "0.{digits}"
}

test "arithmetic agrees with Int's" (p: i16, q: Denominator, r: i16, s: Denominator) {
  (a, b) = (ratio(p, q), ratio(r, s))
  expect a.add(b) == ratio(Int(p) * s + Int(r) * q, q * s)
  expect a.sub(b) == ratio(Int(p) * s - Int(r) * q, q * s)
  expect a.mul(b) == ratio(Int(p) * r, q * s)
  expect a.div(b) == if r == 0 { none } else { some(ratio(Int(p) * s, q * r)) }
  expect a.compare(b) == (Int(p) * s - Int(r) * q).sign()
}

test "rounding happens only when it's asked for" {
  expect "{number("2/3")} {number("-4/2")}" == "2/3 -2"
  expect number("2/3").to_fixed(2) == "0.67"
  expect number("-1/16").to_fixed(3) == "-0.062"
  expect number("-1/1000").to_fixed(1) == "0.0"
  expect number("30.01").to_fixed(0, :ceiling) == "31"
  expect number("1/8").to_float() == 0.125
}

test "a rounded number is on the side that was asked for, and less than a unit away" (
  numerator: i16,
  denominator: Denominator,
) {
  exact = ratio(numerator, denominator)
  for places in 0..=3 {
    floor = (Int(numerator) * 10.pow(places)).floor_div(denominator)
    ceiling = (Int(numerator) * 10.pow(places)).ceil_div(denominator)
    expect number(exact.to_fixed(places, :floor)) == ratio(floor, 10.pow(places))
    expect number(exact.to_fixed(places, :ceiling)) == ratio(ceiling, 10.pow(places))
    expect (exact.to_fixed(places).cut('.').1 else "").size == places
  }

  expect exact.to_float() == F64(numerator) / F64(denominator)
}

test "a number too large for a float has none" {
  expect number("1{"0".repeat(400)}").to_float() is none
}

test "a decimal keeps its value" (units: i32) {
  price = Usd.units(units)
  expect Fraction.from_decimal(price) == ratio(units, 100)
  expect number("{price}") == ratio(units, 100)
}
