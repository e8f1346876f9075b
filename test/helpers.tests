// Short ways to write numbers and observations in tests.
import big { Integer }
import ../fitting/dataset { Observation }
import ../fitting/plane { Plane }
import ../numbers/fraction { Fraction }
import ./fractions { whole }

pub fn number(text: Str) -> Fraction { Fraction.read(text) else panic("{text} is a number") }
pub fn numbers(text: Str) -> List<Fraction> { text.words().map(number) }
pub fn integers(values: [Int]) -> List<Integer> { values.map(n => Integer.from_int(n)) }

// Reads rows such as "1 2 10, 3 4 20". The last number in each is its outcome.
pub fn observed(text: Str) -> List<Observation> {
  text.split(',').map(row => observation_of(numbers(row)))
}

pub fn observation_of(values: [Fraction]) -> Observation {
  Observation { predictors: values[..values.size - 1], outcome: values[values.size - 1] }
}

pub fn plane_of(numerators: [Int], denominator: Int = 1) -> Plane {
  Plane { numerators: integers(numerators), denominator: Integer.from_int(denominator) }
}

pub fn observations_of(rows: [List<Int>]) -> List<Observation> {
  rows.map(row => observation_of(row.map(whole)))
}
