import ../numbers/fraction { Fraction }
import ../test/helpers { observation_of, observed, plane_of }

test "a swap turns the line about its other pin" {
  dataset = Dataset(observed("0 1, 0 5, 1 3, 2 2"), true)
  var basis = Basis(dataset)
  expect basis.pins.map(pin => pin.row) == [0, 2]
  expect basis.plane(dataset) == plane_of([1, 2])

  basis.swap(dataset, 0, 3)
  expect basis.pins.map(pin => pin.row) == [2, 3]
  expect basis.plane(dataset) == plane_of([4, -1])
}

test "the first column that adds nothing is named" {
  expect Basis(Dataset(observed("7 1, 7 2"), true)) fails DependentColumn { column: 1 }
  expect Basis(Dataset(observed("0 1, 0 2"), false)) fails DependentColumn { column: 0 }
  sums = observed("1 0 1 5, 0 1 1 6, 2 3 5 7, 4 1 5 8")
  expect Basis(Dataset(sums, true)) fails DependentColumn { column: 3 }
}

test "each pin moves only its own row, after any swaps" (
  cells: [[i8; 3]; 6],
  swaps: List<(u8, u8)>,
) {
  observations = cells.map(row => observation_of(row.map(n => Fraction.from_int(n))))
  dataset = Dataset(observations, true)
  var basis = Basis(dataset) catch _ { return }
  for (slot_pick, row_pick) in swaps {
    (slot, entering) = (Int(slot_pick) % 3, Int(row_pick) % 6)
    if basis.pins[slot].lift(dataset.rows[entering]).is_zero() { continue }
    basis.swap(dataset, slot, entering)
    for pin in basis.pins {
      expect basis.plane(dataset).residual(dataset.rows[pin.row]).is_zero()
      for other in basis.pins {
        expected = if other.row == pin.row { basis.determinant } else { whole.zero() }
        expect pin.lift(dataset.rows[other.row]) == expected
      }
    }
  }
}

test "preferred rows are pinned if they add anything" {
  dataset = Dataset(observed("0 1, 0 5, 1 3, 2 2"), true)
  expect Basis(dataset, [3, 1, 0]).support() == [1, 3]
  expect Basis(dataset, [1, 0]).support() == [1, 2]
}

// With four coefficients, a move of one pin is a swap, and a longer one starts afresh.
test "a basis moves to the rows of any other" (cells: [[i8; 4]; 8], picks: List<u8>) {
  observations = cells.map(row => observation_of(row.map(n => Fraction.from_int(n))))
  dataset = Dataset(observations, true)
  var basis = Basis(dataset) catch _ { return }
  target = Basis(dataset, picks.map(pick => Size(pick % 8)))
  basis.move_to(dataset, target.support())
  expect basis.pins == target.pins and basis.determinant == target.determinant
}

test "a move to rows that don't fix a plane keeps some old pins" {
  dataset = Dataset(observed("0 1, 1 3, 2 2, 2 9"), true)
  var basis = Basis(dataset)
  basis.move_to(dataset, [2, 3])
  expect basis.support() == [0, 2]
}
