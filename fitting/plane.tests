import ../test/helpers { integers, number, observed, plane_of }

test "a miss above the 90th percentile costs nine times as much as one below" {
  level = plane_of([10])
  expect level.loss(Dataset(observed("12"), true), number("0.9")).to_int() == 18
  expect level.loss(Dataset(observed("8"), true), number("0.9")).to_int() == 2
}

test "residuals are in units of the plane's denominator" {
  line = plane_of([1, 3], 2)
  rows = Dataset(observed("1 2, 2 5, 3 1"), true).rows
  expect rows.map(row => line.residual(row)) == integers([0, 3, -8])
}
