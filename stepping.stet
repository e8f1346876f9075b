// Keeps promises in order when each has to be a multiple of its own step.
//
// Rounding alone doesn't: 13 in steps of 10 passes 16 in steps of 1, and a repeated percentile with
// two steps would get two promises.
import ./fraction { Fraction, is_less }
import ./multiples { is_multiple, is_step }
import ./ranking { Ranking }
import ./whole

part proofs/lifting

// Returns a step for each place in the ranking's order. The last place of each percentile has the
// step that all of its copies share, and the others have none.
internal fn common_steps(steps: [Fraction?], ranking: Ranking) -> List<Fraction?> {
  proved require steps.size == ranking.reaches.size and every step in steps { is_step(step) }

  claim are_common(result, steps, ranking)

  var common = List<Fraction?>.filled(ranking.order.size, none)
  for at, step in steps {
    invariant common.size == ranking.order.size and every each in common { is_step(each) }
    invariant are_enough(common, steps[..at], ranking)
    invariant if whole.is_gcd_right() { are_needed(common, steps[..at], ranking) }

    last = ranking.reaches[at] - 1
    common[last] = multiples.common_step(common[last], step)
  }

  common
}

// Whether no time is below a lower percentile's, and equal percentiles have equal times.
internal fn is_in_order(times: [Fraction], ranking: Ranking) -> Bool {
  proved require times.size == ranking.percentiles.size

  claim result == are_in_order(times, ranking)

  for place in 1..ranking.order.size {
    // Only neighbors are compared, since the order of every other pair follows from theirs.
    invariant every done in 1..place { follows(done - 1, done, times, ranking) }

    (before, next) = (ranking.order[place - 1], ranking.order[place])
    side = times[before].compare(times[next])
    if side > 0 or side < 0 and ranking.reaches[before] == ranking.reaches[next] { return false }
  }

  proof neighbors_settle_order(times, ranking)
  true
}

// Raises the times as little as will put them in order and make them multiples of their steps.
internal fn put_in_order(
  times: [Fraction],
  common: [Fraction?],
  ranking: Ranking,
) -> List<Fraction> {
  proved require times.size == ranking.percentiles.size and common.size == ranking.order.size
  proved require every step in common { is_step(step) }

  claim every steps: List<Fraction?> {
    if are_common(common, steps, ranking) { are_shortest(result, times, steps, ranking) }
  }

  var so_far = List<Fraction>()
  for place, next in ranking.order {
    invariant so_far.size == place
    invariant every done in 0..place { is_lifted(so_far, done, times, common, ranking) }

    time = if so_far.last() is some(before) and before.compare(times[next]) > 0 {
      multiples.round_up(before, common[place])
    } else {
      multiples.round_up(times[next], common[place])
    }

    so_far.push(time)
  }

  lifted = ranking.reaches.map(reach => so_far[reach - 1])
  prove every steps: List<Fraction?> {
    if are_common(common, steps, ranking) { are_shortest(lifted, times, steps, ranking) }
  } by {
    lifting_is_shortest(lifted, so_far, times, steps, common, ranking)
  }

  lifted
}

// Equal percentiles are each no higher than the other, so their times have to be equal.
internal spec fn are_in_order(times: [Fraction], ranking: Ranking) -> Bool {
  times.size == ranking.percentiles.size and every higher in 0..times.size {
    every lower in 0..times.size {
      if not is_less(ranking.percentiles[higher], ranking.percentiles[lower]) {
        not is_less(times[higher], times[lower])
      }
    }
  }
}

// The times are in order, each is a multiple of its step, and none is below its floor.
internal spec fn are_allowed(
  times: [Fraction],
  floors: [Fraction],
  steps: [Fraction?],
  ranking: Ranking,
) -> Bool {
  times.size == floors.size == steps.size
    and are_in_order(times, ranking)
    and every at, time in times {
      is_multiple(time, steps[at]) and not is_less(time, floors[at])
    }
}

// The times are allowed, and no others that are allowed have a shorter one in any position.
internal spec fn are_shortest(
  times: [Fraction],
  floors: [Fraction],
  steps: [Fraction?],
  ranking: Ranking,
) -> Bool {
  are_allowed(times, floors, steps, ranking)
    and if whole.is_gcd_right() {
      every others: List<Fraction> {
        if are_allowed(others, floors, steps, ranking) {
          every at, time in times { not is_less(others[at], time) }
        }
      }
    }
}

internal spec fn are_common(common: [Fraction?], steps: [Fraction?], ranking: Ranking) -> Bool {
  common.size == ranking.order.size
    and steps.size == ranking.reaches.size
    and (every each in common { is_step(each) })
    and are_enough(common, steps, ranking)
    and if whole.is_gcd_right() { are_needed(common, steps, ranking) }
}

// A multiple of a common step is a multiple of each step that went into it.
spec fn are_enough(common: [Fraction?], steps: [Fraction?], ranking: Ranking) -> Bool {
  steps.size <= ranking.reaches.size and every at, step in steps {
    0 < ranking.reaches[at] <= common.size and every number: Fraction {
      if is_multiple(number, common[ranking.reaches[at] - 1]) { is_multiple(number, step) }
    }
  }
}

// A multiple of each step that went into a common one is a multiple of that too.
spec fn are_needed(common: [Fraction?], steps: [Fraction?], ranking: Ranking) -> Bool {
  steps.size <= ranking.reaches.size and every place, each in common {
    every number: Fraction {
      is_multiple(number, each) or any at, step in steps {
        ranking.reaches[at] == place + 1 and not is_multiple(number, step)
      }
    }
  }
}
