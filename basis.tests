import ./fraction { Fraction }
import ./helpers { observation_of, observed, plane_of }

test "a swap turns the line about its other pin" {
  dataset = Dataset(observed("0 1, 0 5, 1 3, 2 2"), true)
  var basis = Basis(dataset)
  expect basis.pins.map(pin => pin.row) == [0, 2]
  expect basis.plane(dataset) == plane_of([1, 2])

  basis.swap(dataset, 0, 3)
  expect basis.pins.map(pin => pin.row) == [2, 3]
  expect basis.plane(dataset) == plane_of([4, -1])
}

test "the first column that adds nothing is named" {
  expect Basis(Dataset(observed("7 1, 7 2"), true)) fails DependentColumn { column: 1 }
  expect Basis(Dataset(observed("0 1, 0 2"), false)) fails DependentColumn { column: 0 }
  sums = observed("1 0 1 5, 0 1 1 6, 2 3 5 7, 4 1 5 8")
  expect Basis(Dataset(sums, true)) fails DependentColumn { column: 3 }
}

test "each pin moves only its own row, after any swaps" (
  cells: [[i8; 3]; 6],
  swaps: List<(u8, u8)>,
) {
  observations = cells.map(row => observation_of(row.map(n => Fraction.from_int(n))))
  dataset = Dataset(observations, true)
  var basis = Basis(dataset) catch _ { return }
  for (slot_pick, row_pick) in swaps {
    (slot, entering) = (Int(slot_pick) % 3, Int(row_pick) % 6)
    if basis.pins[slot].lift(dataset.rows[entering]).is_zero() { continue }
    basis.swap(dataset, slot, entering)
    for pin in basis.pins {
      expect basis.plane(dataset).residual(dataset.rows[pin.row]).is_zero()
      for other in basis.pins {
        expected = if other.row == pin.row { basis.determinant } else { whole.zero() }
        expect pin.lift(dataset.rows[other.row]) == expected
      }
    }
  }
}
