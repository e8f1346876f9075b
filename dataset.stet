// The caller's observations in whole numbers, so that pivoting never has to reduce a fraction.
import big { Integer }
import ./fraction { Fraction }
import ./whole { Positive }

pub data Observation { predictors: List<Fraction>, outcome: Fraction }

// An observation that has been multiplied by its own common denominator. That magnifies its errors,
// and its weight makes up for it. One denominator for all rows would need no weights, but a few
// awkward fractions would then lengthen every number in every pivot.
pub data Row { terms: List<Integer>, outcome: Integer, weight: Positive }

// A row has a term for each coefficient, and the intercept's comes first. Multiplying a row's
// number by `weight / denominator` gives back the caller's.
pub data Dataset { rows: List<Row>, width: Size, denominator: Positive }
  where every row in rows { row.terms.size == width }

pub fn Dataset.new(observations: [Observation], has_intercept: Bool) -> Dataset {
  require not observations.is_empty()
  require every each in observations { each.predictors.size == observations[0].predictors.size }

  claim result.stands_for(observations, has_intercept)

  multipliers = observations.map(common_denominator)
  var denominator: Positive = whole.one()
  for multiplier in multipliers { denominator = whole.lcm(denominator, multiplier) }

  var rows = List<Row>()
  for at, observation in observations {
    invariant rows.size == at

    rows.push(Row(observation, has_intercept, multipliers[at], denominator))
  }

  Dataset { rows, width: observations[0].predictors.size + Int(has_intercept), denominator }
}

fn Row.new(
  observation: Observation,
  has_intercept: Bool,
  multiplier: Positive,
  denominator: Positive,
) -> Row {
  claim result.stands_for(observation, has_intercept, denominator)

  var terms = List<Integer>()
  if has_intercept { terms.push(multiplier) }
  for predictor in observation.predictors { terms.push(scaled(predictor, multiplier)) }

  weight: Positive = whole.divide_exactly(denominator, multiplier)
  prove denominator.value() / weight.value() == multiplier.value()
  Row { terms, outcome: scaled(observation.outcome, multiplier), weight }
}

fn common_denominator(observation: Observation) -> Positive {
  var common: Positive = observation.outcome.denominator
  for predictor in observation.predictors { common = whole.lcm(common, predictor.denominator) }
  common
}

fn scaled(number: Fraction, multiplier: Positive) -> Integer {
  claim is_multiple(result, number, multiplier.value())

  number.numerator.mul(whole.divide_exactly(multiplier, number.denominator))
}

pub spec fn Dataset.stands_for(self, observations: [Observation], has_intercept: Bool) -> Bool {
  @rows.size == observations.size and every at, row in @rows {
    row.stands_for(observations[at], has_intercept, @denominator)
  }
}

pub spec fn Row.multiplier(self, denominator: Integer) -> Int {
  denominator.value() / max(@weight.value(), 1)
}

// The row holds the observation's numbers, all times one multiplier, which its weight undoes.
pub spec fn Row.stands_for(
  self,
  observation: Observation,
  has_intercept: Bool,
  denominator: Integer,
) -> Bool {
  multiplier = @multiplier(denominator)
  multiplier * @weight.value() == denominator.value()
    and @terms.size == observation.predictors.size + Int(has_intercept)
    and is_multiple(@outcome, observation.outcome, multiplier)
    and (if has_intercept { @terms[0].value() == multiplier })
    and every at, predictor in observation.predictors {
      is_multiple(@terms[at + Int(has_intercept)], predictor, multiplier)
    }
}

spec fn is_multiple(product: Integer, number: Fraction, multiplier: Int) -> Bool {
  product.value() * number.denominator.value() == number.numerator.value() * multiplier
}
