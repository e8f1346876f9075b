// Keeps promises in order when each has to be a multiple of its own step.
//
// Rounding alone doesn't: 13 in steps of 10 passes 16 in steps of 1, and a repeated percentile with
// two steps would get two promises.
import ./fraction { Fraction }
import ./multiples
import ./ranking { Ranking }

// Returns a step for each place in the ranking's order. The last place of each percentile has the
// step that all of its copies share, and the others have none.
internal fn common_steps(steps: [Fraction?], ranking: Ranking) -> List<Fraction?> {
  var common = List<Fraction?>.filled(steps.size, none)
  for at, step in steps {
    last = ranking.reaches[at] - 1
    common[last] = multiples.common_step(common[last], step)
  }

  common
}

// Whether no time is below a lower percentile's, and equal percentiles have equal times.
internal fn is_in_order(times: [Fraction], ranking: Ranking) -> Bool {
  for place in 1..ranking.order.size {
    (before, next) = (ranking.order[place - 1], ranking.order[place])
    side = times[before].compare(times[next])
    if side > 0 or side < 0 and ranking.reaches[before] == ranking.reaches[next] { return false }
  }

  true
}

// Raises the times as little as will put them in order and make them multiples of their steps.
internal fn put_in_order(
  times: [Fraction],
  common: [Fraction?],
  ranking: Ranking,
) -> List<Fraction> {
  var so_far = List<Fraction>()
  for place, next in ranking.order {
    time = if so_far.last() is some(before) and before.compare(times[next]) > 0 {
      multiples.round_up(before, common[place])
    } else {
      multiples.round_up(times[next], common[place])
    }

    so_far.push(time)
  }

  ranking.reaches.map(reach => so_far[reach - 1])
}
