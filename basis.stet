// The observations that a plane passes through, and the pivot that swaps one for another.
import big { Integer }
import ./dataset { Dataset, Row }
import ./plane { Plane }
import ./whole { Positive }

// Adding `direction` to a plane's coefficients raises it by the basis's determinant at this pin's
// row, and leaves it where it was at the other pins.
pub data Pin { row: Size, direction: List<Integer> }

// There's a pin for each coefficient, in order of their rows. Their directions are the columns of
// the inverse of those rows' matrix, times its determinant, which keeps them whole.
pub type Basis { pub readonly pins: List<Pin>, pub readonly determinant: Positive }

// This column of the dataset is a linear combination of the ones before it.
pub data DependentColumn { column: Size }

// Pins a plane to the first rows that are enough to fix it.
pub fn Basis.new(dataset: Dataset) -> Basis fails DependentColumn {
  // Each pin starts by moving one coefficient alone, and its row means nothing until its pivot.
  pins = List.filled_by(dataset.width, column => Pin { row: 0, direction: axis(dataset, column) })
  var basis = Basis { pins, determinant: whole.one() }
  for column in 0..dataset.width {
    row = dataset.rows.find_where(row => not basis.pins[column].lift(row).is_zero())
      else fail DependentColumn { column }

    basis.pivot(dataset, column, row)
  }

  basis.pins.sort_by(pin => pin.row)
  basis
}

fn axis(dataset: Dataset, column: Size) -> List<Integer> {
  List.filled_by(dataset.width, at => Integer.from_int(Int(at == column)))
}

// How far the pin's direction raises a plane at this row.
pub fn Pin.lift(self, row: Row) -> Integer { whole.dot(row.terms, @direction) }

// Moves the pin at `slot` to the row `entering`, where its lift mustn't be 0.
pub fn Basis.swap(edit self, dataset: Dataset, slot: Size, entering: Size) {
  @pivot(dataset, slot, entering)
  @pins.sort_by(pin => pin.row)
}

// This is Bareiss's elimination. Every number that it keeps is a determinant of some of the data,
// so the divisions are exact, and the numbers don't grow from one pivot to the next.
fn Basis.pivot(edit self, dataset: Dataset, slot: Size, entering: Size) {
  row = dataset.rows[entering]
  lift = @pins[slot].lift(row)
  raising = @pins[slot].direction.map(n => n.mul_int(lift.sign()))
  determinant: Positive = lift.abs()
  for at in 0..@pins.size {
    if at == slot { continue }
    excess = @pins[at].lift(row)
    for column, edit n in @pins[at].direction {
      n = whole.divide_exactly(n.mul(determinant).sub(excess.mul(raising[column])), @determinant)
    }
  }

  @pins[slot] = Pin { row: entering, direction: raising }
  @determinant = determinant
}

// The plane through the pinned rows.
pub fn Basis.plane(self, dataset: Dataset) -> Plane {
  outcomes = @pins.map(pin => dataset.rows[pin.row].outcome)
  numerators = List.filled_by(dataset.width, column => {
    whole.dot(outcomes, @pins.map(pin => pin.direction[column]))
  })

  Plane { numerators, denominator: @determinant }
}
