// Why the shortest times at or above the rounded promises are the shortest at or above the exact
// ones.
part of quoter

spec fn Quoter.are_rounded(self, rounded: [Fraction], exact: [Promise]) -> Bool {
  rounded.size == exact.size == @steps.size
    and every at, time in rounded { time.value().same_as(@rounded(at, exact)) }
}

proof fn floors_agree(quoter: Quoter, times: [Fraction], exact: [Promise], rounded: [Fraction]) {
  require quoter.are_rounded(rounded, exact)

  claim stepping.are_allowed(times, rounded, quoter.steps, quoter.ranking)
    == stepping.are_allowed(times, times_of(exact), quoter.steps, quoter.ranking)

  if times.size == rounded.size {
    prove every at, time in times {
      if is_multiple(time, quoter.steps[at]) {
        is_less(time, rounded[at]) == is_less(time, times_of(exact)[at])
      }
    } by {
      multiples.rounding_is_a_multiple_above(exact[at].time, quoter.steps[at], rounded[at])
      multiples.rounding_is_least(exact[at].time, quoter.steps[at], rounded[at], time)
      fraction.order_is_linear(time, rounded[at], exact[at].time)
    }
  }
}

proof fn shortest_times_are_stepped(
  quoter: Quoter,
  promises: [Promise],
  exact: [Promise],
  rounded: [Fraction],
  times: [Fraction],
) {
  require quoter.are_rounded(rounded, exact), promises.size == times.size
  require stepping.are_shortest(times, rounded, quoter.steps, quoter.ranking)
  require if stepping.are_in_order(rounded, quoter.ranking) { times == rounded }
  require every at, promise in promises {
    promise.time == times[at]
      and promise.is_raised == (exact[at].is_raised or is_less(rounded[at], times[at]))
  }

  claim quoter.are_stepped(promises, exact)

  prove times_of(promises) == times

  floors_agree(quoter, times, exact, rounded)
  prove every others: List<Fraction> {
    stepping.are_allowed(others, rounded, quoter.steps, quoter.ranking)
      == stepping.are_allowed(others, times_of(exact), quoter.steps, quoter.ranking)
  } by {
    floors_agree(quoter, others, exact, rounded)
  }

  prove stepping.are_shortest(times_of(promises), times_of(exact), quoter.steps, quoter.ranking)
  prove every at, time in times {
    is_less(rounded[at], time) == quoter.rounded(at, exact).is_below(time.value())
  } by {
    ratio.order_ignores_spelling(
      rounded[at].value(),
      quoter.rounded(at, exact),
      time.value(),
      time.value(),
    )
  }

  if quoter.rounding_keeps_order(exact) {
    prove every higher in 0..rounded.size {
      every lower in 0..rounded.size {
        is_less(rounded[higher], rounded[lower])
          == quoter.rounded(higher, exact).is_below(quoter.rounded(lower, exact))
      }
    } by {
      ratio.order_ignores_spelling(
        rounded[higher].value(),
        quoter.rounded(higher, exact),
        rounded[lower].value(),
        quoter.rounded(lower, exact),
      )
    }

    prove stepping.are_in_order(rounded, quoter.ranking)
  }
}

proof fn rounding_is_enough(
  quoter: Quoter,
  promises: [Promise],
  exact: [Promise],
  rounded: [Fraction],
) {
  require quoter.are_rounded(rounded, exact), stepping.are_in_order(rounded, quoter.ranking)
  require promises.size == exact.size
  require every at, promise in promises {
    promise.time == rounded[at] and promise.is_raised == exact[at].is_raised
  }

  claim quoter.are_stepped(promises, exact)

  prove every at, time in rounded { is_multiple(time, quoter.steps[at]) } by {
    multiples.rounding_is_a_multiple_above(exact[at].time, quoter.steps[at], time)
  }

  shortest_times_are_stepped(quoter, promises, exact, rounded, rounded)
}

proof fn steps_never_shorten(
  quoter: Quoter,
  promises: [Promise],
  exact: [Promise],
  predictors: [Fraction],
) {
  require quoter.are_exact(exact, predictors), quoter.are_stepped(promises, exact)

  claim quoter.are_multiples_above(promises, predictors) and quoter.are_in_order(promises)

  prove every at, promise in promises {
    is_multiple(promise.time, quoter.steps[at])
      and not promise.time.value().is_below(quoter.exact_time(at, predictors))
  } by {
    prove times_of(promises)[at] == promise.time and times_of(exact)[at] == exact[at].time
    ratio.order_ignores_spelling(
      exact[at].time.value(),
      quoter.exact_time(at, predictors),
      promise.time.value(),
      promise.time.value(),
    )
  }
}
