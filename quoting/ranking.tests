import ../test/helpers { numbers }

test "a repeated percentile is led by the largest figure of all its copies" {
  ranking = Ranking(numbers("0.5 0.9 0.5 0.1"))
  expect ranking.leaders(numbers("2 3 4 1")) == [2, 2, 2, 3]
  expect ranking.leaders(numbers("4 5 2 1")) == [0, 1, 0, 3]
}
