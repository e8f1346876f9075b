// Short ways to make fractions. They're apart from helpers.tests, which scripts can't import.
import big { Integer }
import ../numbers/fraction { Fraction }

pub fn whole(n: Int) -> Fraction { Fraction.from_int(n) }

// This doesn't go through text, so that it can check reading and printing.
pub fn ratio(top: Int, bottom: Int) -> Fraction {
  Fraction.from_ratio(Integer.from_int(top), Integer.from_int(bottom))
    else panic("{bottom} isn't 0")
}
