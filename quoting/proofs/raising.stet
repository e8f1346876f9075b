// Why one pass in order of the percentiles finds the same promises as a search of them all,
// and why steps never take one below that.
part of quoter

proof fn search_finds_largest(quoter: Quoter, count: Int, at: Int, predictors: [Fraction]) {
  require 0 <= count <= quoter.margins.size, 0 <= at < quoter.margins.size
  decreases count

  spec best = quoter.largest_of_first(count, at, predictors)

  claim 0 <= best < quoter.margins.size
    and not is_less(quoter.percentile(at), quoter.percentile(best))
  claim every other in 0..count {
    is_less(quoter.percentile(at), quoter.percentile(other))
      or not quoter.own_figure(best, predictors).is_below(quoter.own_figure(other, predictors))
  }

  if count > 0 {
    search_finds_largest(quoter, count - 1, at, predictors)
    before = quoter.own_figure(quoter.largest_of_first(count - 1, at, predictors), predictors)
    now = quoter.own_figure(best, predictors)
    prove every other in 0..count {
      if now.is_below(quoter.own_figure(other, predictors)) {
        before.is_below(quoter.own_figure(other, predictors))
      }
    }
  }
}

proof fn leader_is_promised(
  quoter: Quoter,
  leader: Int,
  at: Int,
  figures: [Fraction],
  predictors: [Fraction],
) {
  require quoter.ranking.leads(leader, at, figures)
  require every each, figure in figures {
    figure.value().same_as(quoter.own_figure(each, predictors))
  }

  claim figures[leader].value().same_as(quoter.time_without_steps(at, predictors))
  claim is_less(figures[at], figures[leader])
    == quoter.own_figure(at, predictors).is_below(figures[leader].value())

  search_finds_largest(quoter, quoter.margins.size, at, predictors)
  best = quoter.largest_of_first(quoter.margins.size, at, predictors)
  (time, promised) = (figures[leader].value(), quoter.time_without_steps(at, predictors))
  ratio.order_ignores_spelling(
    time,
    quoter.own_figure(leader, predictors),
    figures[best].value(),
    promised,
  )
  prove not time.is_below(figures[best].value())
  prove not promised.is_below(quoter.own_figure(leader, predictors))
}

proof fn leaders_are_right(
  quoter: Quoter,
  promises: [Promise],
  figures: [Fraction],
  predictors: [Fraction],
) {
  require follow_leaders(promises, figures, quoter.ranking), figures.size == quoter.margins.size
  require every each, figure in figures {
    figure.value().same_as(quoter.own_figure(each, predictors))
  }

  claim quoter.are_right_without_steps(promises, predictors)

  prove every at, promise in promises {
    every leader in 0..figures.size {
      if quoter.ranking.leads(leader, at, figures) and promise.time == figures[leader] {
        quoter.is_right_without_steps(promise, at, predictors)
      }
    }
  } by {
    leader_is_promised(quoter, leader, at, figures, predictors)
  }
}

proof fn steps_never_shorten(
  quoter: Quoter,
  promises: [Promise],
  unrounded: [Promise],
  predictors: [Fraction],
) {
  require quoter.are_right_without_steps(unrounded, predictors),
    stepping.are_rounded_from(promises, unrounded, quoter.steps, quoter.ranking)

  claim quoter.are_multiples_above(promises, predictors)
    and quoter.ranking.agrees_with(times_of(promises))

  prove every at, promise in promises {
    is_multiple(promise.time, quoter.steps[at])
      and not promise.time.value().is_below(quoter.time_without_steps(at, predictors))
  } by {
    prove times_of(promises)[at] == promise.time and times_of(unrounded)[at] == unrounded[at].time
    ratio.order_ignores_spelling(
      unrounded[at].time.value(),
      quoter.time_without_steps(at, predictors),
      promise.time.value(),
      promise.time.value(),
    )
  }
}
