import ../test/helpers { number }

type Small = Int where 1 <= it <= 30

fn is_whole_in(value: Fraction, step: Fraction) -> Bool {
  value.div(step)?.denominator == number("1").numerator
}

test "a number is rounded toward greater numbers, and a multiple stays" {
  expect round_up(number(each("30.001", "104/3", "35")), number("5")) == number("35")
  expect round_up(number(each("-9.999", "-7", "-5")), number("5")) == number("-5")
  expect round_up(number(each("-1/3", "0")), number("5")) == number("0")
  expect round_up(number("118/3"), number("1/2")) == number("79/2")
  expect round_up(number("118/3"), none) == number("118/3")
}

test "a rounded number is a multiple that's less than a step above it" (
  top: i16,
  bottom: Small,
  step_top: Small,
  step_bottom: Small,
) {
  (exact, step) = (number("{top}/{bottom}"), number("{step_top}/{step_bottom}"))
  rounded = round_up(exact, step)
  expect is_whole_in(rounded, step)
  expect rounded.compare(exact) >= 0 and rounded.sub(step).compare(exact) < 0
}

test "a common step is the first multiple that two steps share" (parts: [Small; 4]) {
  (a, b) = (number("{parts[0]}/{parts[1]}"), number("{parts[2]}/{parts[3]}"))
  var shared_multiple = a
  while not is_whole_in(shared_multiple, b) { shared_multiple = shared_multiple.add(a) }
  expect common_step(a, b) == shared_multiple
}

test "a missing step leaves the other as the common one" {
  expect common_step(number("2/3"), none) == number("2/3")
  expect common_step(none, number("2/3")) == number("2/3")
  expect common_step(none, none) is none
}
