// Turns a figure for each percentile into promises that are in order. stepping.stet rounds them.
import ../numbers/fraction { Fraction, is_less }
import ./ranking { Ranking }

// A percentile's own figure is its fit's prediction plus its margin. Its promise is the largest own
// figure among the percentiles that are no higher, and is raised if that's strictly above its own.
// It's then rounded up to any step, which doesn't count as raising. If that leaves it out of order,
// it's raised to the first multiple that isn't.
pub data Promise { time: Fraction, is_raised: Bool }

// The promises as they are without steps.
internal fn from_figures(figures: [Fraction], ranking: Ranking) -> List<Promise> {
  proved require figures.size == ranking.percentiles.size

  claim follow_leaders(result, figures, ranking)
  claim ranking.agrees_with(times_of(result))

  leaders = ranking.leaders(figures)
  promises = List.filled_by(figures.size, at => {
    time = figures[leaders[at]]
    Promise { time, is_raised: time.compare(figures[at]) > 0 }
  })

  spec percentiles = ranking.percentiles
  prove every higher in 0..promises.size {
    every lower in 0..promises.size {
      if not is_less(percentiles[higher], percentiles[lower]) {
        not is_less(promises[higher].time, promises[lower].time)
      }
    }
  } by {
    fraction.order_is_linear(percentiles[higher], percentiles[lower], percentiles[leaders[lower]])
  }

  promises
}

internal spec fn times_of(promises: [Promise]) -> [Fraction] {
  promises.map(promise => promise.time)
}

// Each promise is the figure that leads its percentile, and is raised if that's above its own.
internal spec fn follow_leaders(
  promises: [Promise],
  figures: [Fraction],
  ranking: Ranking,
) -> Bool {
  promises.size == figures.size and every at, promise in promises {
    promise.is_raised == is_less(figures[at], promise.time) and any leader in 0..figures.size {
      ranking.leads(leader, at, figures) and promise.time == figures[leader]
    }
  }
}
