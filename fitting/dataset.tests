import ../test/helpers { integers, number, observation_of, observed }

type Cell { numerator: i16, denominator: u8 } where denominator > 0

test "each row is scaled by its own denominator" {
  dataset = Dataset(observed("0.5 1/3, 2 0.25"), true)
  expect dataset.rows.map(row => row.terms) == [integers([6, 3]), integers([4, 8])]
  expect dataset.rows.map(row => row.outcome) == integers([2, 1])
  expect [0, 1].map(at => dataset.weights.get(at)) == integers([2, 3])
  expect dataset.weights.denominator == Integer.from_int(12)
}

test "no number changes its value" (cells: List<[Cell; 3]>, has_intercept: Bool) {
  if cells.is_empty() { return }
  given = cells.map(row => row.map(cell => number("{cell.numerator}/{cell.denominator}")))
  dataset = Dataset(given.map(row => observation_of(row)), has_intercept)
  expect dataset.rows.size == given.size
  for at, row in dataset.rows {
    restored = (row.terms + [row.outcome]).filter_map(
      n => Fraction.from_ratio(n.mul(dataset.weights.get(at)), dataset.weights.denominator)
    )

    expect restored == if has_intercept { [number("1")] + given[at] } else { given[at] }
  }
}

test "long rows come last, and the others keep their order" {
  long = "7".repeat(30)
  expect Dataset(observed("1 0.{long}, 900 5, {long} 3, 2 4"), true).shortest_first()
    == [1, 3, 2, 0]
}
