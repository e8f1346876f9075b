// Finds the rows where two fits are in the wrong order.
import ./dataset { Row }
import ./fitting { Fit }
import ./fraction
import ./whole

// At the observation `row`, the fit for a lower percentile predicts strictly more than the fit for
// a higher one. `lower` and `higher` are their positions among the report's fits.
pub data Crossing { row: Size, lower: Size, higher: Size }

// Returns each crossing once, in order of `row`, then `lower`, then `higher`.
internal fn find(fits: [Fit], rows: [Row]) -> List<Crossing> {
  claim are_all_crossings(result, fits, rows)
  claim are_in_order(result)

  var crossings = List<Crossing>()
  pairs = rising_pairs(fits)
  for at, row in rows {
    invariant every each in crossings { is_crossing(each.row, each.lower, each.higher, fits, rows) }
    invariant has_crossings_of(crossings, fits, rows, at)
    invariant are_in_order(crossings) and every each in crossings { each.row < at }

    heights = fits.map(fit => whole.dot(row.terms, fit.plane.numerators))
    for done, pair in pairs {
      invariant every each in crossings {
        is_crossing(each.row, each.lower, each.higher, fits, rows)
      }

      invariant has_crossings_of(crossings, fits, rows, at)
      invariant every each in pairs[..done] {
        if predicts_more(fits[each.0], fits[each.1], row) {
          crossings.has(Crossing { row: at, lower: each.0, higher: each.1 })
        }
      }

      invariant are_in_order(crossings)

      (lower, higher) = pair
      lower_height = heights[lower].mul(fits[higher].plane.denominator)
      higher_height = heights[higher].mul(fits[lower].plane.denominator)
      if lower_height.compare(higher_height) > 0 {
        crossings.push(Crossing { row: at, lower, higher })
      }
    }
  }

  crossings
}

// The positions of each two fits whose first has the lower percentile.
fn rising_pairs(fits: [Fit]) -> List<(Size, Size)> {
  claim every pair in result { is_rising(pair.0, pair.1, fits) }
  claim every lower in 0..fits.size {
    every higher in 0..fits.size {
      if is_rising(lower, higher, fits) { result.has((lower, higher)) }
    }
  }

  claim are_pairs_in_order(result)

  var pairs = List<(Size, Size)>()
  for lower, a in fits {
    for higher, b in fits {
      if a.percentile.compare(b.percentile) < 0 { pairs.push((lower, higher)) }
    }
  }

  pairs
}

internal spec fn are_all_crossings(crossings: [Crossing], fits: [Fit], rows: [Row]) -> Bool {
  (every each in crossings { is_crossing(each.row, each.lower, each.higher, fits, rows) })
    and has_crossings_of(crossings, fits, rows, rows.size)
}

// The order is strict, so no crossing comes twice.
internal spec fn are_in_order(crossings: [Crossing]) -> Bool {
  every later, b in crossings {
    every at in 0..later {
      a = crossings[at]
      a.row < b.row
        or (a.row == b.row and is_earlier_pair((a.lower, a.higher), (b.lower, b.higher)))
    }
  }
}

spec fn are_pairs_in_order(pairs: [(Size, Size)]) -> Bool {
  every later, pair in pairs {
    every at in 0..later { is_earlier_pair(pairs[at], pair) }
  }
}

spec fn is_earlier_pair(a: (Size, Size), b: (Size, Size)) -> Bool {
  a.0 < b.0 or (a.0 == b.0 and a.1 < b.1)
}

// No crossing in the first `count` rows is left out.
spec fn has_crossings_of(crossings: [Crossing], fits: [Fit], rows: [Row], count: Int) -> Bool {
  every row in 0..count {
    every lower in 0..fits.size {
      every higher in 0..fits.size {
        if is_crossing(row, lower, higher, fits, rows) {
          any each in crossings {
            each.row == row and each.lower == lower and each.higher == higher
          }
        }
      }
    }
  }
}

spec fn is_crossing(row: Int, lower: Int, higher: Int, fits: [Fit], rows: [Row]) -> Bool {
  0 <= row < rows.size
    and is_rising(lower, higher, fits)
    and predicts_more(fits[lower], fits[higher], rows[row])
}

spec fn is_rising(lower: Int, higher: Int, fits: [Fit]) -> Bool {
  0 <= lower < fits.size
    and 0 <= higher < fits.size
    and fraction.is_less(fits[lower].percentile, fits[higher].percentile)
}

internal spec fn predicts_more(a: Fit, b: Fit, row: Row) -> Bool {
  whole.dot_value(row.terms, a.plane.numerators) * b.plane.denominator.value()
    > whole.dot_value(row.terms, b.plane.numerators) * a.plane.denominator.value()
}
