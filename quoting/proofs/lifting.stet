// Why one pass in order of the percentiles can check the times, or find the shortest that will do.
part of stepping

// Returns where a percentile is in the ranking's order.
spec fn place_of(at: Int, ranking: Ranking) -> Int {
  claim if 0 <= at < ranking.percentiles.size {
    0 <= result < ranking.reaches[at] <= ranking.order.size and ranking.order[result] == at
  }

  ranking.order.find_where(each => each == at) else 0
}

proof fn reaches_rise(lower: Int, higher: Int, ranking: Ranking) {
  require 0 <= lower < ranking.percentiles.size, 0 <= higher < ranking.percentiles.size

  claim is_less(ranking.percentiles[higher], ranking.percentiles[lower])
    == (ranking.reaches[higher] < ranking.reaches[lower])

  prove ranking.order[place_of(lower, ranking)] == lower

  last = ranking.order[ranking.reaches[lower] - 1]
  fraction.order_is_linear(
    ranking.percentiles[higher],
    ranking.percentiles[lower],
    ranking.percentiles[last],
  )
}

// The times at these two places in the order are as they should be.
spec fn follows(earlier: Int, later: Int, times: [Fraction], ranking: Ranking) -> Bool {
  if not (0 <= earlier <= later < ranking.order.size and times.size == ranking.percentiles.size) {
    return false
  }

  (a, b) = (ranking.order[earlier], ranking.order[later])
  not is_less(times[b], times[a])
    and if ranking.reaches[a] == ranking.reaches[b] { not is_less(times[a], times[b]) }
}

proof fn following_carries(earlier: Int, later: Int, times: [Fraction], ranking: Ranking) {
  require 0 <= earlier <= later < ranking.order.size, times.size == ranking.percentiles.size
  require every place in 1..ranking.order.size { follows(place - 1, place, times, ranking) }
  decreases later

  claim follows(earlier, later, times, ranking)

  if earlier < later {
    following_carries(earlier, later - 1, times, ranking)
    (a, b, c) = (ranking.order[earlier], ranking.order[later - 1], ranking.order[later])
    reaches_rise(a, b, ranking)
    reaches_rise(b, c, ranking)
    fraction.order_is_linear(times[a], times[b], times[c])
  }
}

proof fn neighbors_settle_order(times: [Fraction], ranking: Ranking) {
  require times.size == ranking.percentiles.size
  require every place in 1..ranking.order.size { follows(place - 1, place, times, ranking) }

  claim ranking.agrees_with(times)

  prove every higher in 0..times.size {
    every lower in 0..times.size {
      if not is_less(ranking.percentiles[higher], ranking.percentiles[lower]) {
        not is_less(times[higher], times[lower])
      }
    }
  } by {
    (a, b) = (place_of(lower, ranking), place_of(higher, ranking))
    following_carries(min(a, b), max(a, b), times, ranking)
    reaches_rise(higher, lower, ranking)
  }
}

// The time at this place is the larger of its own and the one before, rounded up.
spec fn is_lifted(
  so_far: [Fraction],
  place: Int,
  times: [Fraction],
  common: [Fraction?],
  ranking: Ranking,
) -> Bool {
  if not (0 <= place < so_far.size <= common.size == ranking.order.size) { return false }
  if times.size != ranking.percentiles.size { return false }
  own = times[ranking.order[place]]
  floor = if place > 0 and is_less(own, so_far[place - 1]) { so_far[place - 1] } else { own }
  so_far[place].value().same_as(multiples.rounded(floor, common[place]))
}

spec fn are_lifted(
  so_far: [Fraction],
  times: [Fraction],
  common: [Fraction?],
  ranking: Ranking,
) -> Bool {
  so_far.size == common.size == ranking.order.size
    and times.size == ranking.percentiles.size
    and (every step in common { is_step(step) })
    and every place in 0..so_far.size { is_lifted(so_far, place, times, common, ranking) }
}

proof fn lifting_rises(
  earlier: Int,
  later: Int,
  so_far: [Fraction],
  times: [Fraction],
  common: [Fraction?],
  ranking: Ranking,
) {
  require are_lifted(so_far, times, common, ranking), 0 <= earlier <= later < so_far.size
  decreases later

  claim is_multiple(so_far[later], common[later])
  claim not is_less(so_far[later], so_far[earlier])
  claim not is_less(so_far[later], times[ranking.order[earlier]])

  own = times[ranking.order[later]]
  floor = if later > 0 and is_less(own, so_far[later - 1]) { so_far[later - 1] } else { own }
  multiples.rounding_is_a_multiple_above(floor, common[later], so_far[later])
  fraction.order_is_linear(so_far[later], floor, own)
  if earlier < later {
    lifting_rises(earlier, later - 1, so_far, times, common, ranking)
    fraction.order_is_linear(so_far[later], floor, so_far[later - 1])
  }
}

// Allowed times are equal for the copies of a percentile, so they're multiples of its common step.
proof fn allowed_times_fit(
  place: Int,
  others: [Fraction],
  times: [Fraction],
  steps: [Fraction?],
  common: [Fraction?],
  ranking: Ranking,
) {
  require 0 <= place < common.size == ranking.order.size, are_needed(common, steps, ranking)
  require are_allowed(others, times, steps, ranking)

  claim is_multiple(others[ranking.order[place]], common[place])

  last = ranking.order[place]
  prove every at, step in steps {
    if ranking.reaches[at] == place + 1 { is_multiple(others[last], step) }
  } by {
    prove ranking.order[place_of(at, ranking)] == at
    prove not is_less(ranking.percentiles[last], ranking.percentiles[at])
    multiples.multiples_ignore_spelling(others[at], others[last], step)
  }
}

proof fn lifting_is_least(
  place: Int,
  others: [Fraction],
  so_far: [Fraction],
  times: [Fraction],
  steps: [Fraction?],
  common: [Fraction?],
  ranking: Ranking,
) {
  require are_lifted(so_far, times, common, ranking), 0 <= place < so_far.size
  require are_needed(common, steps, ranking), are_allowed(others, times, steps, ranking)
  decreases place

  claim not is_less(others[ranking.order[place]], so_far[place])

  (own, other) = (times[ranking.order[place]], others[ranking.order[place]])
  floor = if place > 0 and is_less(own, so_far[place - 1]) { so_far[place - 1] } else { own }
  if place > 0 {
    lifting_is_least(place - 1, others, so_far, times, steps, common, ranking)
    fraction.order_is_linear(other, others[ranking.order[place - 1]], so_far[place - 1])
  }

  allowed_times_fit(place, others, times, steps, common, ranking)
  multiples.rounding_is_least(floor, common[place], so_far[place], other)
}

proof fn lifting_is_shortest(
  lifted: [Fraction],
  so_far: [Fraction],
  times: [Fraction],
  steps: [Fraction?],
  common: [Fraction?],
  ranking: Ranking,
) {
  require are_lifted(so_far, times, common, ranking), are_common(common, steps, ranking)
  require lifted.size == times.size
  require every at, time in lifted { time == so_far[ranking.reaches[at] - 1] }

  claim are_shortest(lifted, times, steps, ranking)

  prove every at, time in lifted {
    is_multiple(time, steps[at]) and not is_less(time, times[at])
  } by {
    lifting_rises(place_of(at, ranking), ranking.reaches[at] - 1, so_far, times, common, ranking)
  }

  prove every higher in 0..times.size {
    every lower in 0..times.size {
      if not is_less(ranking.percentiles[higher], ranking.percentiles[lower]) {
        not is_less(lifted[higher], lifted[lower])
      }
    }
  } by {
    reaches_rise(lower, higher, ranking)
    lifting_rises(
      ranking.reaches[lower] - 1,
      ranking.reaches[higher] - 1,
      so_far,
      times,
      common,
      ranking,
    )
  }

  if whole.is_gcd_right() {
    prove every others: List<Fraction> {
      if are_allowed(others, times, steps, ranking) {
        every at, time in lifted { not is_less(others[at], time) }
      }
    } by {
      prove every at, time in lifted { not is_less(others[at], time) } by {
        last = ranking.order[ranking.reaches[at] - 1]
        lifting_is_least(ranking.reaches[at] - 1, others, so_far, times, steps, common, ranking)
        prove not is_less(others[at], others[last])
        fraction.order_is_linear(others[at], others[last], time)
      }
    }
  }
}
