// Puts percentiles in order, and finds the largest figure at or below each one.
import ./fraction { Fraction, is_less }

// The order of some percentiles, worked out once so that each trip needs only one pass over them.
internal type Ranking {
  order: List<Size>,
  // For each percentile, how many are no higher than it. That counts itself and its repeats.
  reaches: List<Size>,
}

internal fn Ranking.new(percentiles: [Fraction]) -> Ranking {
  order = rising_order(percentiles)
  var reaches = List<Size>()
  for own in percentiles {
    reaches.push(order.partition_point(each => percentiles[each].compare(own) <= 0))
  }

  Ranking { order, reaches }
}

// The position of a highest percentile, or none if there are no percentiles.
internal fn Ranking.highest(self) -> Size? { @order.last() }

// Takes a figure for each percentile. Returns, for each percentile, the position of the largest
// figure among the percentiles that are no higher than it.
internal fn Ranking.leaders(self, figures: [Fraction]) -> List<Size> {
  var so_far = List<Size>()
  for next in @order {
    if so_far.last() is some(leader) and figures[leader].compare(figures[next]) > 0 {
      so_far.push(leader)
    } else {
      so_far.push(next)
    }
  }

  @reaches.map(reach => so_far[reach - 1])
}

// The numbers' positions, from the least number's to the greatest's. The prover can't follow
// `sort_with` through a comparison that may panic, so each is put in its place by a binary search.
internal fn rising_order(numbers: [Fraction]) -> List<Size> {
  claim is_rising_order(result, numbers)

  var order = List<Size>()
  for next, number in numbers {
    invariant rises(order, numbers) and every each in order { each < next }

    place = order.partition_point(each => numbers[each].compare(number) <= 0)
    proof insertion_keeps_rising(order, place, next, numbers)
    order.insert(place, next)
  }

  order
}

// Each position comes once, and none comes after that of a greater number.
internal spec fn is_rising_order(order: [Size], numbers: [Fraction]) -> Bool {
  (every at in 0..numbers.size {
    any each in order { each == at }
  }) and rises(order, numbers)
}

internal spec fn rises(positions: [Size], numbers: [Fraction]) -> Bool {
  (every each in positions { each < numbers.size }) and every later, b in positions {
    every at in 0..later {
      positions[at] != b and not is_less(numbers[b], numbers[positions[at]])
    }
  }
}

proof fn insertion_keeps_rising(positions: [Size], place: Int, new: Size, numbers: [Fraction]) {
  require rises(positions, numbers), new < numbers.size, 0 <= place <= positions.size
  require place == 0 or not is_less(numbers[new], numbers[positions[place - 1]])
  require place == positions.size or is_less(numbers[new], numbers[positions[place]])

  claim every at in 0..place { not is_less(numbers[new], numbers[positions[at]]) } by {
    fraction.order_is_linear(numbers[new], numbers[positions[place - 1]], numbers[positions[at]])
  }

  claim every at in place..positions.size { is_less(numbers[new], numbers[positions[at]]) }
}
