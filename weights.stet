// Adds up numbers that each have their own denominator, by bringing them all over a common one.
//
// A number's *weight* is the common denominator divided by its own. With many different
// denominators every weight is about as long as all of them together, so a list of the weights
// would grow by the square of their count. They're kept as a tree of factors instead.
import big { Integer }
import ./whole { Positive }

pub type Weights { pub readonly denominator: Positive, layout: Layout }

type Layout = listed(List<Integer>) | halves(Half, Half)

// `factor` takes this half's own common denominator to the one for both halves.
type Half { size: Size, factor: Integer, layout: Layout }

// Up to this many weights are listed, since a list is quicker to add up than a tree.
const most_listed = 32

pub fn Weights.new(denominators: [Positive]) -> Weights {
  decreases denominators.size

  claim every at, own in denominators {
    result.exact(at) * own.value() == result.denominator.value()
  }

  if denominators.size <= most_listed {
    var denominator: Positive = whole.one()
    for own in denominators { denominator = whole.lcm(denominator, own) }
    listed = denominators.map(own => whole.divide_exactly(denominator, own))
    return Weights { denominator, layout: :listed(listed) }
  }

  middle = denominators.size / 2
  (first, second) = (Weights(denominators[..middle]), Weights(denominators[middle..]))
  denominator = whole.lcm(first.denominator, second.denominator)
  halves = Layout.halves(
    Half(first, middle, denominator),
    Half(second, denominators.size - middle, denominator),
  )

  Weights { denominator, layout: halves }
}

fn Half.new(take weights: Weights, size: Size, denominator: Positive) -> Half {
  factor = whole.divide_exactly(denominator, weights.denominator)
  Half { size, factor, layout: weights.layout }
}

// The weight at this position, which may be very long.
pub fn Weights.get(self, at: Size) -> Integer {
  claim result.value() == @exact(at)

  @layout.get(at)
}

// Adds up each value times its weight. There has to be one value for each weight.
pub fn Weights.total(self, values: [Integer]) -> Integer {
  claim result.value()
    == range_list(0, values.size).sum(at => @exact(at) * whole.value_at(values, at))

  @layout.total(values)
}

pub spec fn Weights.exact(self, at: Int) -> Int { @layout.exact(at) }

fn Layout.get(self, at: Size) -> Integer {
  claim result.value() == @exact(at)

  match self {
    :listed(weights) => weights[at]
    :halves(first, _) if at < first.size => first.factor.mul(first.layout.get(at))
    :halves(first, second) => second.factor.mul(second.layout.get(at - first.size))
  }
}

fn Layout.total(self, values: [Integer]) -> Integer {
  claim result.value() == @exact_total(values)

  match self {
    :listed(weights) => whole.dot(weights, values)
    :halves(first, second) => {
      early = first.factor.mul(first.layout.total(values[..first.size]))
      late = second.factor.mul(second.layout.total(values[first.size..]))
      early.add(late)
    }
  }
}

spec fn Layout.exact(self, at: Int) -> Int {
  match self {
    :listed(weights) => whole.value_at(weights, at)
    :halves(first, _) if at < first.size => first.factor.value() * first.layout.exact(at)
    :halves(first, second) => second.factor.value() * second.layout.exact(at - first.size)
  }
}

spec fn Layout.exact_total(self, values: [Integer]) -> Int {
  range_list(0, values.size).sum(at => @exact(at) * whole.value_at(values, at))
}
