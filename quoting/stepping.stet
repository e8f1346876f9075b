// Rounds a trip's promises up to their steps, and keeps them in order. This is all that steps do to
// a quote. multiples.stet has the arithmetic, which knows nothing of promises or percentiles.
//
// Rounding alone doesn't keep the order: 13 in steps of 10 passes 16 in steps of 1, and a repeated
// percentile with two steps would get two promises.
import ../numbers/fraction { Fraction, is_less }
import ../numbers/ratio { Ratio }
import ../numbers/whole
import ./multiples { is_multiple, is_step }
import ./promises { Promise, times_of }
import ./ranking { Ranking }

part proofs/lifting, proofs/rounding

// `common` is what `common_steps` gives for these steps.
internal fn round(
  take unrounded: List<Promise>,
  steps: [Fraction?],
  common: [Fraction?],
  ranking: Ranking,
) -> List<Promise> {
  proved require ranking.agrees_with(times_of(unrounded))
  proved require are_common(common, steps, ranking) and every step in steps { is_step(step) }

  claim are_rounded_from(result, unrounded, steps, ranking)
  claim if every step in steps { step is none } { result == unrounded }

  if steps.all(step => step is none) { return unrounded }

  rounded = List.filled_by(steps.size, at => multiples.round_up(unrounded[at].time, steps[at]))
  if is_in_order(rounded, ranking) {
    promises = List.filled_by(steps.size, at => Promise { ..unrounded[at], time: rounded[at] })
    proof rounding_is_enough(promises, unrounded, rounded, steps, ranking)
    return promises
  }

  times = put_in_order(rounded, common, ranking)
  promises = List.filled_by(steps.size, at => Promise {
    time: times[at],
    is_raised: unrounded[at].is_raised or times[at].compare(rounded[at]) > 0,
  })

  proof shortest_times_are_rounded(promises, unrounded, rounded, times, steps, ranking)
  promises
}

// Returns a step for each place in the ranking's order. The last place of each percentile has the
// step that all of its copies share, and the others have none.
internal fn common_steps(steps: [Fraction?], ranking: Ranking) -> List<Fraction?> {
  proved require steps.size == ranking.reaches.size and every step in steps { is_step(step) }

  claim are_common(result, steps, ranking)

  var common = List<Fraction?>.filled(ranking.order.size, none)
  for at, step in steps {
    invariant common.size == ranking.order.size and every each in common { is_step(each) }
    invariant are_enough(common, steps[..at], ranking)
    invariant if whole.is_gcd_right() { are_needed(common, steps[..at], ranking) }

    last = ranking.reaches[at] - 1
    common[last] = multiples.common_step(common[last], step)
  }

  common
}

// Whether no time is below a lower percentile's, and equal percentiles have equal times.
fn is_in_order(times: [Fraction], ranking: Ranking) -> Bool {
  proved require times.size == ranking.percentiles.size

  claim result == ranking.agrees_with(times)

  for place in 1..ranking.order.size {
    // Only neighbors are compared, since the order of every other pair follows from theirs.
    invariant every done in 1..place { follows(done - 1, done, times, ranking) }

    (before, next) = (ranking.order[place - 1], ranking.order[place])
    side = times[before].compare(times[next])
    if side > 0 or side < 0 and ranking.reaches[before] == ranking.reaches[next] { return false }
  }

  proof neighbors_settle_order(times, ranking)
  true
}

// Raises the times as little as will put them in order and make them multiples of their steps.
fn put_in_order(times: [Fraction], common: [Fraction?], ranking: Ranking) -> List<Fraction> {
  proved require times.size == ranking.percentiles.size and common.size == ranking.order.size
  proved require every step in common { is_step(step) }

  claim every steps: List<Fraction?> {
    if are_common(common, steps, ranking) { are_shortest(result, times, steps, ranking) }
  }

  var so_far = List<Fraction>()
  for place, next in ranking.order {
    invariant so_far.size == place
    invariant every done in 0..place { is_lifted(so_far, done, times, common, ranking) }

    time = if so_far.last() is some(before) and before.compare(times[next]) > 0 {
      multiples.round_up(before, common[place])
    } else {
      multiples.round_up(times[next], common[place])
    }

    so_far.push(time)
  }

  lifted = ranking.reaches.map(reach => so_far[reach - 1])
  prove every steps: List<Fraction?> {
    if are_common(common, steps, ranking) { are_shortest(lifted, times, steps, ranking) }
  } by {
    lifting_is_shortest(lifted, so_far, times, steps, common, ranking)
  }

  lifted
}

// The promises are the unrounded ones rounded up, if those are in order. In any case they're the
// shortest multiples that are in order, and one that's above its own rounding is raised.
internal spec fn are_rounded_from(
  promises: [Promise],
  unrounded: [Promise],
  steps: [Fraction?],
  ranking: Ranking,
) -> Bool {
  promises.size == unrounded.size == steps.size
    and (if rounding_keeps_order(unrounded, steps, ranking) {
      every at, promise in promises {
        promise.time.value().same_as(own_rounding(at, unrounded, steps))
      }
    })
    and are_shortest(times_of(promises), times_of(unrounded), steps, ranking)
    and every at, promise in promises {
      promise.is_raised
        == (unrounded[at].is_raised
          or own_rounding(at, unrounded, steps).is_below(promise.time.value()))
    }
}

spec fn own_rounding(at: Int, unrounded: [Promise], steps: [Fraction?]) -> Ratio {
  if not (0 <= at < unrounded.size == steps.size) { return Ratio.of(0) }
  multiples.rounded(unrounded[at].time, steps[at])
}

spec fn rounding_keeps_order(unrounded: [Promise], steps: [Fraction?], ranking: Ranking) -> Bool {
  every higher in 0..ranking.percentiles.size {
    every lower in 0..ranking.percentiles.size {
      if not is_less(ranking.percentiles[higher], ranking.percentiles[lower]) {
        not own_rounding(higher, unrounded, steps).is_below(own_rounding(lower, unrounded, steps))
      }
    }
  }
}

// The times are in order, each is a multiple of its step, and none is below its floor.
spec fn are_allowed(
  times: [Fraction],
  floors: [Fraction],
  steps: [Fraction?],
  ranking: Ranking,
) -> Bool {
  times.size == floors.size == steps.size
    and ranking.agrees_with(times)
    and every at, time in times {
      is_multiple(time, steps[at]) and not is_less(time, floors[at])
    }
}

// The times are allowed, and no others that are allowed have a shorter one in any position.
spec fn are_shortest(
  times: [Fraction],
  floors: [Fraction],
  steps: [Fraction?],
  ranking: Ranking,
) -> Bool {
  are_allowed(times, floors, steps, ranking)
    and if whole.is_gcd_right() {
      every others: List<Fraction> {
        if are_allowed(others, floors, steps, ranking) {
          every at, time in times { not is_less(others[at], time) }
        }
      }
    }
}

internal spec fn are_common(common: [Fraction?], steps: [Fraction?], ranking: Ranking) -> Bool {
  common.size == ranking.order.size
    and steps.size == ranking.reaches.size
    and (every each in common { is_step(each) })
    and are_enough(common, steps, ranking)
    and if whole.is_gcd_right() { are_needed(common, steps, ranking) }
}

// A multiple of a common step is a multiple of each step that went into it.
spec fn are_enough(common: [Fraction?], steps: [Fraction?], ranking: Ranking) -> Bool {
  steps.size <= ranking.reaches.size and every at, step in steps {
    0 < ranking.reaches[at] <= common.size and every number: Fraction {
      if is_multiple(number, common[ranking.reaches[at] - 1]) { is_multiple(number, step) }
    }
  }
}

// A multiple of each step that went into a common one is a multiple of that too.
spec fn are_needed(common: [Fraction?], steps: [Fraction?], ranking: Ranking) -> Bool {
  steps.size <= ranking.reaches.size and every place, each in common {
    every number: Fraction {
      is_multiple(number, each) or any at, step in steps {
        ranking.reaches[at] == place + 1 and not is_multiple(number, step)
      }
    }
  }
}
