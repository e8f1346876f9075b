// Puts percentiles in order, and finds the largest figure at or below each one.
import ../numbers/fraction { Fraction, is_less }
import ../numbers/sorting

// The order of some percentiles, worked out once so that each trip needs only one pass over them.
internal type Ranking {
  pub readonly percentiles: List<Fraction>,
  pub readonly order: List<Size>,
  // For each percentile, how many are no higher than it. That counts itself and its repeats.
  pub readonly reaches: List<Size>,
}
  claim sorting.is_rising_order(@order, @percentiles)
  claim @reaches.size == @percentiles.size
    and every at, reach in @reaches { is_reach(reach, @percentiles[at], @order, @percentiles) }

internal fn Ranking.new(percentiles: [Fraction]) -> Ranking {
  claim result.percentiles == percentiles

  order = sorting.rising_order(percentiles)
  var reaches = List<Size>()
  for next, own in percentiles {
    reach = order.partition_point(each => percentiles[each].compare(own) <= 0)
    proof sorting.insertion_keeps_rising(order, reach, next, percentiles)
    reaches.push(reach)
  }

  Ranking { percentiles, order, reaches }
}

// The position of a highest percentile, or none if there are no percentiles.
internal fn Ranking.highest(self) -> Size? {
  claim (result is none) == @percentiles.is_empty()
  claim if result is some(at) {
    at < @percentiles.size and every other in @percentiles { not is_less(@percentiles[at], other) }
  }

  @order.last()
}

// Takes a figure for each percentile. Returns, for each percentile, the position of the largest
// figure among the percentiles that are no higher than it.
internal fn Ranking.leaders(self, figures: [Fraction]) -> List<Size> {
  proved require figures.size == @percentiles.size

  claim result.size == figures.size
  claim every at, leader in result { @leads(leader, at, figures) }

  var so_far = List<Size>()
  for done, next in @order {
    invariant so_far.size == done
    invariant every place, leader in so_far { is_largest(leader, @order, place + 1, figures) }

    proof if so_far.last() is some(leader) {
      prove every place in 0..done {
        if is_less(figures[next], figures[@order[place]]) {
          is_less(figures[next], figures[leader])
        }
      } by {
        fraction.order_is_linear(figures[next], figures[leader], figures[@order[place]])
      }
    }

    if so_far.last() is some(leader) and figures[leader].compare(figures[next]) > 0 {
      so_far.push(leader)
    } else {
      so_far.push(next)
    }
  }

  prove every at, reach in @reaches { reach > 0 and @leads(so_far[reach - 1], at, figures) } by {
    largest_in_reach_leads(self, so_far[max(reach - 1, 0)], at, figures)
  }

  @reaches.map(reach => so_far[reach - 1])
}

// No time is below a lower percentile's. Equal percentiles are each no higher than the other, so
// their times have to be equal.
internal spec fn Ranking.agrees_with(self, times: [Fraction]) -> Bool {
  times.size == @percentiles.size and every higher in 0..times.size {
    every lower in 0..times.size {
      if not is_less(@percentiles[higher], @percentiles[lower]) {
        not is_less(times[higher], times[lower])
      }
    }
  }
}

internal spec fn Ranking.leads(self, leader: Int, at: Int, figures: [Fraction]) -> Bool {
  0 <= leader < figures.size == @percentiles.size
    and 0 <= at < figures.size
    and not is_less(@percentiles[at], @percentiles[leader])
    and every other, figure in figures {
      is_less(@percentiles[at], @percentiles[other]) or not is_less(figures[leader], figure)
    }
}

// The first `reach` positions in the order are just those of the numbers no higher than `own`.
spec fn is_reach(reach: Int, own: Fraction, order: [Size], numbers: [Fraction]) -> Bool {
  reach <= order.size and every place, each in order {
    each < numbers.size and (place >= reach) == is_less(own, numbers[each])
  }
}

// The leader has the largest figure of the first `count` positions in the order.
spec fn is_largest(leader: Int, order: [Size], count: Int, figures: [Fraction]) -> Bool {
  0 <= leader < figures.size
    and count <= order.size
    and (any place in 0..count { order[place] == leader })
    and every place in 0..count {
      order[place] < figures.size and not is_less(figures[leader], figures[order[place]])
    }
}

proof fn largest_in_reach_leads(ranking: Ranking, leader: Int, at: Int, figures: [Fraction]) {
  require 0 <= at < figures.size == ranking.percentiles.size
  require ranking.reaches[at] == 0
    or is_largest(leader, ranking.order, ranking.reaches[at], figures)

  claim ranking.reaches[at] > 0 and ranking.leads(leader, at, figures)

  (reach, own) = (ranking.reaches[at], ranking.percentiles[at])
  prove every other, percentile in ranking.percentiles {
    is_less(own, percentile) or any place in 0..reach { ranking.order[place] == other }
  }
}
