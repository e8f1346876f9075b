import ./helpers { integers, number, observed, plane_of }

// At the median, a row may pull by up to 1 in either direction.
fn certifies_median(level: Int, pulls: [Int]) -> Bool {
  dataset = Dataset(observed("1, 2, 9"), true)
  is_certified(plane_of([level]), integers(pulls), dataset, number("0.5"))
}

test "the median is certified" { expect certifies_median(2, [-1, 0, 1]) }

test "no pulls certify another level" {
  pulls = [each(-2..=2), each(-2..=2), each(-2..=2)]
  expect not certifies_median(each(0, 1, 3, 9), pulls)
}
