import ../test/helpers { integers, numbers }

fn converted(text: Str, bits: Size) -> List<Integer> {
  given = numbers(text)
  in_whole_units(given.map(n => UnreducedView.of(n)), bits)
}

test "a short common denominator only changes the unit" {
  expect converted("1/3 -0.25 0 7", 4) == integers([4, -3, 0, 84])
  expect converted("0 0", 4) == integers([0, 0])
}

test "other numbers are rounded, and one that's near a round number stays on its side of it" {
  expect converted("1 1.000001 0.999999 -1.000001 0 0.000001", 4)
    == integers([16, 17, 15, -17, 0, 1])
}

test "a long number is shortened, and the others keep their digits" {
  long = "7".repeat(2000)
  found = converted("1 2 3 2.{long} -{long}", 8)
  expect found[..4] == integers([128, 256, 384, 355])
  expect found[4] == Integer.from_int(-1).shl(most_bits)
}

test "numbers that are all huge or all tiny keep their differences" {
  zeros = "0".repeat(2000)
  given = each("1{zeros} 2{zeros} 3{zeros}", "0.{zeros}1 0.{zeros}2 0.{zeros}3")
  found = converted(given, 8).filter_map(n => n.to_int())
  expect found.size == 3 and 0 < found[0] < found[1] < found[2] < 1024
}
