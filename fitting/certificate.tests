import ../test/helpers { integers, number, observed, plane_of }

// At the median, a row may pull by up to 1 in either direction.
fn certifies_median(level: Int, pulls: [Int]) -> Bool {
  dataset = Dataset(observed("1, 2, 9"), true)
  is_outright = each(true, false)
  given = integers(pulls).map(n => if is_outright { Pull.outright(n) } else { :times_weight(n) })
  is_certified(plane_of([level]), given, dataset, number("0.5"))
}

test "the median is certified" { expect certifies_median(2, [-1, 0, 1]) }

test "no pulls certify another level" {
  pulls = [each(-2..=2), each(-2..=2), each(-2..=2)]
  expect not certifies_median(each(0, 1, 3, 9), pulls)
}

test "a support is just enough rows that lie on the plane" {
  dataset = Dataset(observed("0 1, 1 3, 2 9, 3 7"), true)
  line = plane_of([1, 2])
  expect is_supported(line, [0, 3], dataset)
  wrong: List<List<Size>> = [[0], [0, 1, 3], [0, 2], [1, 1], [0, 4]]
  for support in wrong { expect not is_supported(line, support, dataset) }
}

test "a share may be reached but not passed" {
  dataset = Dataset(observed("10, 20, 30, 40"), true)
  level = each(0..=50)
  expect is_within_shares(plane_of([level]), dataset, number("0.75")) == (30 <= level <= 40)
}
