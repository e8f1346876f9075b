// Turns a column of the data into short whole numbers, by changing its unit and, if need be,
// rounding. These only ever guide the search, and never reach an answer.
import big { Integer }
import ../numbers/unreduced { UnreducedView }
import ../numbers/whole { Positive }

// An outlier is cut down to about this many bits, which leaves it an outlier.
const most_bits = 1024

// A common denominator lengthens a number by up to `bits`, which is 512 for the finest sketch's
// outcomes. A typical number has to leave room for that, or it could be cut down as an outlier, and
// then most of the column would tie.
const most_typical_bits = most_bits - 512

// If the numbers have a common denominator of up to `bits` bits, that's the new unit, which keeps
// their ties. Otherwise they're rounded so that a typical one has about that many bits.
pub fn in_whole_units(numbers: [UnreducedView], bits: Size) -> List<Integer> {
  typical = typical_exponent(numbers)
  if typical <= most_typical_bits and common_denominator(numbers, bits) is some(common) {
    return numbers.map(n => shortened(n.top.mul(common), n.bottom))
  }

  (up, down) = (max(bits - typical, 0), max(typical - bits, 0))
  numbers.map(n => shortened(n.top.shl(up), n.bottom.shl(down)))
}

// The median power of 2 among the numbers that aren't 0. The largest would let one outlier round
// all of the others away.
fn typical_exponent(numbers: [UnreducedView]) -> Int {
  var exponents = List<Int>()
  for n in numbers {
    if n.top.is_zero() { continue }
    exponents.push(n.top.magnitude.bit_length() - n.bottom.magnitude.bit_length())
  }

  exponents.sort_by_int(exponent => exponent)
  if exponents.is_empty() { 0 } else { exponents[exponents.size / 2] }
}

fn common_denominator(numbers: [UnreducedView], bits: Size) -> Positive? {
  var common: Positive = whole.one()
  for n in numbers {
    common = whole.lcm(common, n.bottom)
    if common.magnitude.bit_length() > bits { return none }
  }

  common
}

// Rounding is to the odd neighbor, so that a number that's very near a round one doesn't tie with
// it.
fn shortened(top: Integer, bottom: Integer) -> Integer {
  division = top.div_rem_floor(bottom) else panic("a denominator isn't 0")
  floor = take division.quotient
  if floor.magnitude.bit_length() > most_bits {
    return Integer.from_int(floor.sign()).shl(most_bits)
  }

  if division.remainder.is_zero() or floor.magnitude.is_odd() { floor } else { floor.add_int(1) }
}
