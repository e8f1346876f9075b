// Adds up numbers that each have their own denominator, by bringing them all over a common one.
//
// A number's *weight* is the common denominator divided by its own. With many different
// denominators every weight is about as long as all of them together, so a list of the weights
// would grow by the square of their count. They're kept as a tree of factors instead.
import big { Integer }
import ./whole { Positive }

pub type Weights { pub readonly denominator: Positive, layout: Layout }

type Layout = listed(List<Positive>) | halves(Half, Half)

// `factor` takes this half's own common denominator to the one for both halves.
type Half { size: Size, factor: Positive, layout: Layout }

// Up to this many weights are listed, since a list is quicker to add up than a tree.
const most_listed = 32

pub fn Weights.new(denominators: [Positive]) -> Weights {
  decreases denominators.size

  claim every at, own in denominators {
    result.exact(at) * own.value() == result.denominator.value()
  }

  if denominators.size <= most_listed {
    var denominator: Positive = whole.one()
    for own in denominators { denominator = whole.lcm(denominator, own) }
    listed = denominators.map(own => Positive(whole.divide_exactly(denominator, own)))
    return Weights { denominator, layout: :listed(listed) }
  }

  middle = denominators.size / 2
  (first, second) = (Weights(denominators[..middle]), Weights(denominators[middle..]))
  denominator = whole.lcm(first.denominator, second.denominator)
  halves = Layout.halves(
    Half(first, middle, denominator),
    Half(second, denominators.size - middle, denominator),
  )

  Weights { denominator, layout: halves }
}

fn Half.new(take weights: Weights, size: Size, denominator: Positive) -> Half {
  factor: Positive = whole.divide_exactly(denominator, weights.denominator)
  Half { size, factor, layout: weights.layout }
}

// The weight at this position, which may be very long.
pub fn Weights.get(self, at: Size) -> Integer {
  claim result.value() == @exact(at)

  @layout.get(at)
}

// Adds up each value times its weight. There has to be one value for each weight.
pub fn Weights.total(self, values: [Integer]) -> Integer {
  claim result.value()
    == range_list(0, values.size).sum(at => @exact(at) * whole.value_at(values, at))

  @layout.total(values)
}

// Works out `width` totals in one pass, which is quicker than a pass for each.
// `add(sums, at, factor)` has to add the values at that position to the sums, each times the
// factor.
pub fn Weights.totals(
  self,
  width: Size,
  add: fn(edit List<Integer>, Size, Integer),
) -> List<Integer> {
  @layout.totals(0, width, add)
}

pub spec fn Weights.exact(self, at: Int) -> Int { @layout.exact(at) }

fn Layout.get(self, at: Size) -> Integer {
  claim result.value() == @exact(at)

  match self {
    :listed(weights) => weights[at]
    :halves(first, _) if at < first.size => first.factor.mul(first.layout.get(at))
    :halves(first, second) => second.factor.mul(second.layout.get(at - first.size))
  }
}

fn Layout.total(self, values: [Integer]) -> Integer {
  claim result.value() == @exact_total(values, values.size)

  match self {
    :listed(weights) => whole.dot(weights, values)
    :halves(first, second) => {
      early = first.factor.mul(first.layout.total(values[..first.size]))
      late = second.factor.mul(second.layout.total(values[first.size..]))
      proof halves_add_up(self, first, second, values, values.size)
      early.add(late)
    }
  }
}

fn Layout.totals(
  self,
  start: Size,
  width: Size,
  add: fn(edit List<Integer>, Size, Integer),
) -> List<Integer> {
  match self {
    :listed(weights) => {
      var sums = List.filled(width, whole.zero())
      for at, weight in weights { add(edit sums, start + at, weight) }
      sums
    }
    :halves(first, second) => {
      early = first.layout.totals(start, width, add)
      late = second.layout.totals(start + first.size, width, add)
      List.filled_by(width, at => first.factor.mul(early[at]).add(second.factor.mul(late[at])))
    }
  }
}

spec fn Layout.exact(self, at: Int) -> Int {
  claim result >= 0

  match self {
    :listed(weights) => if 0 <= at < weights.size { weights[at].value() } else { 0 }
    :halves(first, _) if at < first.size => first.factor.value() * first.layout.exact(at)
    :halves(first, second) => second.factor.value() * second.layout.exact(at - first.size)
  }
}

spec fn Layout.exact_total(self, values: [Integer], count: Int) -> Int {
  range_list(0, count).sum(at => @exact(at) * whole.value_at(values, at))
}

proof fn halves_add_up(layout: Layout, first: Half, second: Half, values: [Integer], count: Int) {
  require layout == :halves(first, second), first.size <= values.size, 0 <= count <= values.size
  decreases count

  claim layout.exact_total(values, count)
    == first.factor.value() * first.layout.exact_total(values[..first.size], min(count, first.size))
      + second.factor.value() * second.layout.exact_total(
        values[first.size..],
        max(count - first.size, 0),
      )

  if count > 0 {
    last = count - 1
    value = values[last].value()
    halves_add_up(layout, first, second, values, last)
    prove layout.exact_total(values, count)
      == layout.exact_total(values, last) + layout.exact(last) * value
    if last < first.size {
      prove first.layout.exact_total(values[..first.size], count)
        == first.layout.exact_total(values[..first.size], last) + first.layout.exact(last) * value
    } else {
      at = last - first.size
      prove second.layout.exact_total(values[first.size..], at + 1)
        == second.layout.exact_total(values[first.size..], at) + second.layout.exact(at) * value
    }
  }
}
