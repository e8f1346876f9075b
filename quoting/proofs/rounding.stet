// Why the shortest times at or above the rounded promises are the shortest at or above the
// unrounded ones.
part of stepping

spec fn are_own_roundings(rounded: [Fraction], unrounded: [Promise], steps: [Fraction?]) -> Bool {
  rounded.size == unrounded.size == steps.size
    and every at, time in rounded { time.value().same_as(own_rounding(at, unrounded, steps)) }
}

proof fn floors_agree(
  times: [Fraction],
  unrounded: [Promise],
  rounded: [Fraction],
  steps: [Fraction?],
  ranking: Ranking,
) {
  require are_own_roundings(rounded, unrounded, steps), steps.size == ranking.percentiles.size
  require every step in steps { is_step(step) }

  claim are_allowed(times, rounded, steps, ranking)
    == are_allowed(times, times_of(unrounded), steps, ranking)

  if times.size == rounded.size {
    prove every at, time in times {
      if is_multiple(time, steps[at]) {
        is_less(time, rounded[at]) == is_less(time, times_of(unrounded)[at])
      }
    } by {
      multiples.rounding_is_a_multiple_above(unrounded[at].time, steps[at], rounded[at])
      multiples.rounding_is_least(unrounded[at].time, steps[at], rounded[at], time)
      fraction.order_is_linear(time, rounded[at], unrounded[at].time)
    }
  }
}

proof fn shortest_times_are_rounded(
  promises: [Promise],
  unrounded: [Promise],
  rounded: [Fraction],
  times: [Fraction],
  steps: [Fraction?],
  ranking: Ranking,
) {
  require are_own_roundings(rounded, unrounded, steps), steps.size == ranking.percentiles.size
  require every step in steps { is_step(step) }, promises.size == times.size
  require are_shortest(times, rounded, steps, ranking)
  require if ranking.agrees_with(rounded) { times == rounded }
  require every at, promise in promises {
    promise.time == times[at]
      and promise.is_raised == (unrounded[at].is_raised or is_less(rounded[at], times[at]))
  }

  claim are_rounded_from(promises, unrounded, steps, ranking)

  prove times_of(promises) == times

  floors_agree(times, unrounded, rounded, steps, ranking)
  prove every others: List<Fraction> {
    are_allowed(others, rounded, steps, ranking)
      == are_allowed(others, times_of(unrounded), steps, ranking)
  } by {
    // A multiple is at or above a number just when it's at or above that number's rounding.
    floors_agree(others, unrounded, rounded, steps, ranking)
  }

  prove every at, time in times {
    is_less(rounded[at], time) == own_rounding(at, unrounded, steps).is_below(time.value())
  } by {
    ratio.order_ignores_spelling(
      rounded[at].value(),
      own_rounding(at, unrounded, steps),
      time.value(),
      time.value(),
    )
  }

  if rounding_keeps_order(unrounded, steps, ranking) {
    prove every higher in 0..rounded.size {
      every lower in 0..rounded.size {
        is_less(rounded[higher], rounded[lower])
          == own_rounding(higher, unrounded, steps).is_below(own_rounding(lower, unrounded, steps))
      }
    } by {
      ratio.order_ignores_spelling(
        rounded[higher].value(),
        own_rounding(higher, unrounded, steps),
        rounded[lower].value(),
        own_rounding(lower, unrounded, steps),
      )
    }

    prove ranking.agrees_with(rounded)
  }
}

proof fn rounding_is_enough(
  promises: [Promise],
  unrounded: [Promise],
  rounded: [Fraction],
  steps: [Fraction?],
  ranking: Ranking,
) {
  require are_own_roundings(rounded, unrounded, steps), steps.size == ranking.percentiles.size
  require every step in steps { is_step(step) }, ranking.agrees_with(rounded)
  require promises.size == unrounded.size
  require every at, promise in promises {
    promise.time == rounded[at] and promise.is_raised == unrounded[at].is_raised
  }

  claim are_rounded_from(promises, unrounded, steps, ranking)

  prove every at, time in rounded { is_multiple(time, steps[at]) } by {
    multiples.rounding_is_a_multiple_above(unrounded[at].time, steps[at], time)
  }

  shortest_times_are_rounded(promises, unrounded, rounded, rounded, steps, ranking)
}
