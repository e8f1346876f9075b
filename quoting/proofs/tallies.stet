// Why tallying one trip at a time gives the score of them all.
part of quoter

spec fn Quoter.is_tally(self, tally: Tally, at: Int, trips: [Observation]) -> Bool {
  0 <= at < @margins.size
    and tally.percentile == @percentile(at)
    and tally.count == trips.size
    and tally.late.size == @count_late(at, trips)
    and @are_late(tally.late, at, trips)
    and tally.loss.value().same_as(@total_error(at, trips))
}

proof fn tally_advances(
  quoter: Quoter,
  before: Tally,
  after: Tally,
  at: Int,
  trips: [Observation],
  time: Fraction,
) {
  require trips.size > 0, quoter.is_tally(before, at, trips[..trips.size - 1])
  require time.value().same_as(quoter.quoted_time(at, trips[trips.size - 1].predictors))
  require after.follows(before, trips[trips.size - 1].outcome, time)

  claim quoter.is_tally(after, at, trips)

  (earlier, trip) = (trips[..trips.size - 1], trips[trips.size - 1])
  (outcome, promised) = (trip.outcome.value(), quoter.quoted_time(at, trip.predictors))
  ratio.order_ignores_spelling(time.value(), promised, outcome, outcome)
  prove quoter.count_late(at, trips)
    == quoter.count_late(at, earlier) + Int(quoter.is_late(at, trip))
  prove quoter.are_late(after.late, at, trips)

  ratio.spelling_is_ignored(outcome, outcome, time.value(), promised)
  scoring.error_ignores_spelling(
    outcome.minus(time.value()),
    outcome.minus(promised),
    after.percentile,
  )
  ratio.sum_carries(
    after.loss.value(),
    before.loss.value(),
    quoter.total_error(at, earlier),
    scoring.lopsided(outcome.minus(time.value()), after.percentile),
    scoring.lopsided(outcome.minus(promised), after.percentile),
  )
}
