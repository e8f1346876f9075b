import random
import ../test/helpers { number, observation_of, observations_of }
import ../test/model
import ./certificate

// The rows hold any intercept's terms themselves.
fn expect_best_plane(rows: [List<Int>], percent: Int) {
  dataset = Dataset(observations_of(rows), false)
  expected = model.best_plane(rows, dataset.width, percent)
  var search = Simplex(dataset) catch _ {
    expect expected is none
    return
  }

  best = expected else panic("the model finds a plane wherever there's a basis")
  solution = search.solve(Fraction.percent(percent))
  expect solution.plane.numerators.map(n => n.mul_int(best.denominator))
    == best.numerators.map(n => solution.plane.denominator.mul_int(n))

  expect certificate.is_certified(
    solution.plane,
    solution.pulls,
    dataset,
    Fraction.percent(percent),
  )
}

test "pivoting finds the same plane as trying them all" {
  width = each(1..=4)
  spread = each(1, 2, 50)
  var rng = random.new(u64(width * 100 + spread))
  for percent in [1, 20, 25, 50, 75, 90, 99] {
    for count in 1..=8 {
      expect_best_plane(model.random_rows(edit rng, count, width + 1, spread), percent)
    }
  }
}

test "every sequence of four points on a 3 by 3 grid gets the best line" {
  points = [each(0..9), each(0..9), each(0..9), each(0..9)]
  var rows = List<List<Int>>()
  for point in points { rows.push([1, point / 3, point % 3]) }
  for percent in [25, 50] { expect_best_plane(rows, percent) }
}

// Nudges the outcomes for real, with e = 2^-32, and scales them up to be whole again.
fn nudged(dataset: Dataset) -> Dataset {
  count = dataset.rows.size
  var rows = copy dataset.rows
  for at, edit row in rows {
    row.outcome = row.outcome.shl(32 * count).add(whole.one().shl(32 * (count - 1 - at)))
  }

  Dataset { ..dataset, rows }
}

fn position_of(search: Simplex, percentile: Fraction) -> Position {
  Position(search.basis, search.basis.plane(search.dataset), search.dataset, Rates(percentile))
}

// The loop's ending rests on this, and a wrong tie-break would seldom change a fit.
test "each pivot on tied data is the one that real nudges would give" (seed: u64) {
  var rng = random.new(seed)
  rows = model.random_rows(edit rng, 25, 2 + rng.below(3), 1)
  dataset = Dataset(observations_of(rows), rng.below(2) == 0)
  percentile = Fraction.percent(10 + 10 * rng.below(9))
  var tied = Simplex(dataset) catch _ { return }
  var untied = Simplex(nudged(dataset))
  loop {
    expect position_of(untied, percentile).residuals.map(residual => residual.sign())
      == position_of(tied, percentile).sides.map(side => side.sign)

    if tied.pivot_or_finish(percentile) is not none { return }
    expect untied.pivot_or_finish(percentile) is none
    expect tied.basis.support() == untied.basis.support()
  }
}

// A plane's loss and then its coefficients, which every pivot has to lower.
fn standing(basis: Basis, dataset: Dataset, percentile: Fraction) -> List<Fraction> {
  plane = basis.plane(dataset)
  ([plane.loss(dataset, percentile)] + plane.numerators).filter_map(
    n => Fraction.from_ratio(n, plane.denominator)
  )
}

// Repeated rows make the most ties, and swaps at random give starts that `Basis.new` wouldn't.
test "from any start, each pivot on tied data makes progress, so no basis comes back" (seed: u64) {
  var rng = random.new(seed)
  kinds = model.random_rows(edit rng, 10, 2 + rng.below(3), 1)
  tied = Dataset(
    observations_of(List.filled_by(24, _ => kinds[rng.below(kinds.size)])),
    rng.below(2) == 0,
  )
  untied = nudged(tied)
  var search = Simplex(tied) catch _ { return }
  for percent in [50, 25, 90, 75, 1] {
    for slot in 0..tied.width {
      entering = rng.below(tied.rows.size)
      if not search.basis.pins[slot].lift(tied.rows[entering]).is_zero() {
        search.basis.swap(tied, slot, entering)
      }
    }

    percentile = Fraction.percent(percent)
    loop {
      before = standing(search.basis, untied, percentile)
      if search.pivot_or_finish(percentile) is not none { break }
      after = standing(search.basis, untied, percentile)
      changes = List.filled_by(after.size, at => after[at].compare(before[at]))
      expect changes.first_where(change => change != 0) == -1
    }
  }
}

// With one coefficient, a pivot that stops at the right row is the only one needed. These
// predictors often leave the slope at 0, or with long denominators, nearer to it than the estimate
// can tell.
test "a pivot stops at the right row, however near the slope comes to 0" (seed: u64) {
  var rng = random.new(seed)
  for prefix in ["", "1{"0".repeat(40)}"] {
    for count in [4, 4, 4, 6, 8, 70] {
      observations = List.filled_by(count, _ => {
        observation_of([number("1/{prefix}{5 + rng.below(3)}"), Fraction.from_int(rng.below(5))])
      })

      var search = Simplex(Dataset(observations, false))
      _ = search.pivot_or_finish(Fraction.percent(50))
      expect search.pivot_or_finish(Fraction.percent(50)) is not none
    }
  }
}

fn supports_on_the_way(dataset: Dataset, percentile: Fraction) -> List<List<Size>> {
  var search = Simplex(dataset) catch _ { return [] }
  var supports = List<List<Size>>()
  loop {
    supports.push(search.basis.support())
    if search.pivot_or_finish(percentile) is not none { return supports }
  }
}

// A change of unit gives the rows different multipliers, which mustn't make the way any longer.
test "the pivots are the same whatever unit each column is in" (seed: u64) {
  var rng = random.new(seed)
  rows = model.random_rows(edit rng, 20, 4, 1000)
  units = List.filled_by(4, _ => 1 + rng.below(1000))
  converted = rows.map(row => {
    observation_of(List.filled_by(4, at => number("{row[at]}/{units[at]}")))
  })

  percentile = Fraction.percent(1 + rng.below(99))
  expect supports_on_the_way(Dataset(converted, true), percentile)
    == supports_on_the_way(Dataset(observations_of(rows), true), percentile)
}
