// Sorts fractions in a way that the prover can follow.
import ./fraction { Fraction, is_less }

// The numbers' positions, from the least number's to the greatest's. The prover can't follow
// `sort_with` through a comparison that may panic, so each is put in its place by a binary search.
pub fn rising_order(numbers: [Fraction]) -> List<Size> {
  claim is_rising_order(result, numbers)

  var order = List<Size>()
  for next, number in numbers {
    invariant rises(order, numbers) and every each in order { each < next }

    place = order.partition_point(each => numbers[each].compare(number) <= 0)
    proof insertion_keeps_rising(order, place, next, numbers)
    order.insert(place, next)
  }

  order
}

// Each position comes once, and none comes after that of a greater number.
pub spec fn is_rising_order(order: [Size], numbers: [Fraction]) -> Bool {
  (every at in 0..numbers.size {
    any each in order { each == at }
  }) and rises(order, numbers)
}

pub spec fn rises(positions: [Size], numbers: [Fraction]) -> Bool {
  (every each in positions { each < numbers.size }) and every later, b in positions {
    every at in 0..later {
      positions[at] != b and not is_less(numbers[b], numbers[positions[at]])
    }
  }
}

pub proof fn insertion_keeps_rising(positions: [Size], place: Int, new: Size, numbers: [Fraction]) {
  require rises(positions, numbers), new < numbers.size, 0 <= place <= positions.size
  require place == 0 or not is_less(numbers[new], numbers[positions[place - 1]])
  require place == positions.size or is_less(numbers[new], numbers[positions[place]])

  claim every at in 0..place { not is_less(numbers[new], numbers[positions[at]]) } by {
    fraction.order_is_linear(numbers[new], numbers[positions[place - 1]], numbers[positions[at]])
  }

  claim every at in place..positions.size { is_less(numbers[new], numbers[positions[at]]) }
}
