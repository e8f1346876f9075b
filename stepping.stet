// Keeps promises in order when each has to be a multiple of its own step.
//
// Rounding alone doesn't: 13 in steps of 10 passes 16 in steps of 1, and a repeated percentile with
// two steps would get two promises.
import ./fraction { Fraction }
import ./multiples { Step }
import ./ranking { Ranking }

// Returns a step for each place in the ranking's order. The last place of each percentile has the
// step that all of its copies share, and the others have none.
internal fn common_steps(steps: [Fraction?], ranking: Ranking) -> List<Step?> {
  var common = List<Step?>.filled(steps.size, none)
  for at, step in steps {
    last = ranking.reaches[at] - 1
    common[last] = multiples.common_step(common[last], step)
  }

  common
}

// Takes a multiple of each percentile's step, and raises them as little as will put them in order
// and leave them multiples.
internal fn put_in_order(
  times: [Fraction],
  steps: [Fraction?],
  common: [Step?],
  ranking: Ranking,
) -> List<Fraction> {
  var so_far = List<Fraction>()
  for place, next in ranking.order {
    time = if so_far.last() is some(before) and before.compare(times[next]) > 0 {
      multiples.round_up(before, common[place])
    } else if common[place] == steps[next] {
      times[next]  // This is the usual case, so it isn't rounded twice.
    } else {
      multiples.round_up(times[next], common[place])
    }

    so_far.push(time)
  }

  ranking.reaches.map(reach => so_far[reach - 1])
}
