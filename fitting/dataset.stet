// The caller's observations in whole numbers, so that pivoting never has to reduce a fraction.
import big { Integer }
import ../numbers/fraction { Fraction }
import ../numbers/weights { Weights }
import ../numbers/whole { Positive }

pub data Observation { predictors: List<Fraction>, outcome: Fraction }

// An observation that has been multiplied by its own common denominator, which is its multiplier.
// That magnifies its errors, and its weight makes up for it. One denominator for all rows would
// need no weights, but a few awkward fractions would then lengthen every number in every pivot.
pub data Row { terms: List<Integer>, outcome: Integer, multiplier: Positive }

// A row has a term for each coefficient, and any intercept's comes first. Multiplying a row's
// number by its weight, over the weights' denominator, gives back the caller's.
pub data Dataset { rows: List<Row>, width: Size, has_intercept: Bool, weights: Weights }
  where every row in rows { row.terms.size == width }

pub fn Dataset.new(observations: [Observation], has_intercept: Bool) -> Dataset {
  require not observations.is_empty()
  require every each in observations { each.predictors.size == observations[0].predictors.size }

  claim result.has_intercept == has_intercept and result.stands_for(observations)

  rows = observations.map(observation => Row(observation, has_intercept))
  Dataset {
    rows,
    width: observations[0].predictors.size + Int(has_intercept),
    has_intercept,
    weights: Weights(rows.map(row => row.multiplier)),
  }
}

// A dataset of other rows, for the same coefficients.
pub fn Dataset.with_rows(self, take rows: List<Row>) -> Dataset {
  weights = Weights(rows.map(row => row.multiplier))
  Dataset { rows, width: @width, has_intercept: @has_intercept, weights }
}

// The rows' positions, from the one that takes the fewest machine words to the one with the most.
pub fn Dataset.shortest_first(self) -> List<Size> {
  lengths = @rows.map(row => {
    row.outcome.magnitude.limbs.size + row.terms.sum(term => term.magnitude.limbs.size)
  })

  var order = List<Size>.filled_by(lengths.size, at => at)
  order.sort_by_int(at => lengths[at])
  order
}

fn Row.new(observation: Observation, has_intercept: Bool) -> Row {
  claim result.stands_for(observation, has_intercept)

  multiplier = common_denominator(observation)
  var terms = List<Integer>()
  if has_intercept { terms.push(multiplier) }
  for predictor in observation.predictors { terms.push(scaled(predictor, multiplier)) }

  Row { terms, outcome: scaled(observation.outcome, multiplier), multiplier }
}

fn common_denominator(observation: Observation) -> Positive {
  var common: Positive = observation.outcome.denominator
  for predictor in observation.predictors { common = whole.lcm(common, predictor.denominator) }
  common
}

fn scaled(number: Fraction, multiplier: Positive) -> Integer {
  claim is_scaled(result, number, multiplier.value())

  number.numerator.mul(whole.divide_exactly(multiplier, number.denominator))
}

pub spec fn Dataset.stands_for(self, observations: [Observation]) -> Bool {
  @rows.size == observations.size and every at, row in @rows {
    row.stands_for(observations[at], @has_intercept)
      and @weights.exact(at) * row.multiplier.value() == @weights.denominator.value()
  }
}

// No row was multiplied, so they all have the same weight.
pub spec fn Dataset.is_unscaled(self) -> Bool {
  every row in @rows { row.multiplier.value() == 1 }
}

// The row holds the observation's numbers, all times its multiplier.
pub spec fn Row.stands_for(self, observation: Observation, has_intercept: Bool) -> Bool {
  multiplier = @multiplier.value()
  @terms.size == observation.predictors.size + Int(has_intercept)
    and is_scaled(@outcome, observation.outcome, multiplier)
    and (if has_intercept { @terms[0].value() == multiplier })
    and every at, predictor in observation.predictors {
      is_scaled(@terms[at + Int(has_intercept)], predictor, multiplier)
    }
}

spec fn is_scaled(product: Integer, number: Fraction, multiplier: Int) -> Bool {
  product.value() * number.denominator.value() == number.numerator.value() * multiplier
}
