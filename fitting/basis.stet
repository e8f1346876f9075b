// The observations that a plane passes through, and the pivot that swaps one for another.
import big { Integer }
import ../numbers/whole { Positive }
import ./dataset { Dataset, Row }
import ./plane { Plane }
import ./shift { Shift }

part proofs/elimination

// Adding `direction` to a plane's coefficients raises it by the basis's determinant at this pin's
// row, and leaves it where it was at the other pins.
pub data Pin { row: Size, direction: List<Integer> }

// There's a pin for each coefficient, in order of their rows. Their directions are the columns of
// the inverse of those rows' matrix, times its determinant, which keeps them whole.
pub type Basis { pub readonly pins: List<Pin>, pub readonly determinant: Positive }

// The pins are as they're described above, and their rows are enough to fix a plane.
pub spec fn Basis.is_for(self, dataset: Dataset) -> Bool { @is_inverse(dataset.width, dataset) }

// This column of the dataset is a linear combination of the ones before it.
pub data DependentColumn { column: Size }

// Pins a plane to the first rows that are enough to fix it, trying any preferred ones first.
pub fn Basis.new(dataset: Dataset, preferred: [Size] = []) -> Basis fails DependentColumn {
  claim if succeeds {
    result.is_for(dataset) and shift.are_independent(dataset.width, dataset)
  }

  claim if fails DependentColumn { column } { shift.is_first_dependent(column, dataset) }

  // Each pin starts by moving one coefficient alone, and its row means nothing until its pivot.
  pins = List.filled_by(dataset.width, column => Pin { row: 0, direction: axis(dataset, column) })
  var basis = Basis { pins, determinant: whole.one() }
  for column in 0..dataset.width {
    // The earlier columns' pins hold rows, and the rest still hold their coefficients.
    invariant basis.is_inverse(column, dataset)

    row = basis.pins[column].first_lifted(dataset, preferred) else {
      proof idle_pin_is_dependent(basis, column, dataset)
      fail DependentColumn { column }
    }

    spec before = basis
    basis.pivot(dataset, column, row)
    proof pivot_keeps_inverse(basis, before, column, row, column, dataset)
  }

  spec unsorted = basis
  basis.pins.sort_by(pin => pin.row)
  proof order_of_pins_is_ignored(basis, unsorted, dataset)
  basis
}

fn axis(dataset: Dataset, column: Size) -> List<Integer> {
  List.filled_by(dataset.width, at => Integer.from_int(Int(at == column)))
}

// How far the pin's direction raises a plane at this row.
pub fn Pin.lift(self, row: Row) -> Integer {
  claim result.value() == Shift.of(@direction).lift(row)

  whole.dot(row.terms, @direction)
}

fn Pin.first_lifted(self, dataset: Dataset, preferred: [Size]) -> Size? {
  claim if result is none {
    every row in dataset.rows { Shift.of(@direction).lift(row) == 0 }
  }

  preferred.first_where(at => not @lift(dataset.rows[at]).is_zero())
    else dataset.rows.find_where(row => not @lift(row).is_zero())
}

pub fn Basis.support(self) -> List<Size> { @pins.map(pin => pin.row) }

// Pins as many of these rows as are independent, and makes up the number from the old pins.
internal fn Basis.move_to(edit self, dataset: Dataset, rows: [Size]) {
  proved require @is_for(dataset)

  claim @is_for(dataset)

  support = @support()
  missing = rows.filter(row => not support.has(row))

  // Starting afresh takes about as long as swapping a quarter of the pins.
  if missing.size > dataset.width / 4 {
    self = Basis(dataset, rows + support) catch _ { panic("the old pins fix a plane") }
    return
  }

  for entering in missing {
    row = dataset.rows[entering]
    spare = @pins.find_where(pin => not rows.has(pin.row) and not pin.lift(row).is_zero())
    if spare is some(slot) { @swap(dataset, slot, entering) }
  }
}

// Moves the pin at `slot` to the row `entering`, where its lift mustn't be 0. If this were `pub`,
// its `proved require` would have each importer prove the whole package again.
internal fn Basis.swap(edit self, dataset: Dataset, slot: Size, entering: Size) {
  proved require @is_for(dataset)

  claim @is_for(dataset)

  @pivot(dataset, slot, entering)
  proof pivot_keeps_inverse(self, old self, slot, entering, dataset.width, dataset)
  spec unsorted = self
  @pins.sort_by(pin => pin.row)
  proof order_of_pins_is_ignored(self, unsorted, dataset)
}

pub proof fn pins_fix_a_plane(basis: Basis, support: [Size], dataset: Dataset) {
  require basis.is_for(dataset)
  require support.size == basis.pins.size, every at, pin in basis.pins { support[at] == pin.row }

  claim shift.fixes_a_plane(support, dataset)
}

// This is Bareiss's elimination. Every number that it keeps is a determinant of some of the data,
// so the divisions are exact, and the numbers don't grow from one pivot to the next.
fn Basis.pivot(edit self, dataset: Dataset, slot: Size, entering: Size) {
  proved require @has_shape(dataset)

  claim @is_pivot_of(old self, slot, entering, dataset)

  row = dataset.rows[entering]
  lift = @pins[slot].lift(row)
  raising = @pins[slot].direction.map(n => n.mul_int(lift.sign()))
  determinant: Positive = lift.abs()
  prove lift.value() == (old self).direction(slot).lift(row)
  prove every column in 0..dataset.width {
    raising[column].value()
      == (if lift.value() < 0 { -1 } else { 1 }) * (old self).direction(slot).amount(column)
  }

  for at in 0..@pins.size {
    invariant @has_shape(dataset)
    invariant every later in at..@pins.size { @pins[later] == (old @pins)[later] }
    invariant every done in 0..at {
      if done != slot {
        @pins[done].row == (old @pins)[done].row
          and eliminates(@pins[done], old self, done, slot, row, dataset.width)
      }
    }

    if at == slot { continue }
    excess = @pins[at].lift(row)
    combine(edit @pins[at].direction, determinant, excess, raising, @determinant)
    prove eliminates(@pins[at], old self, at, slot, row, dataset.width)
  }

  @pins[slot] = Pin { row: entering, direction: raising }
  @determinant = determinant
}

// Takes `excess` times `raising` from `scale` times the direction, and divides by `divisor`.
fn combine(
  edit direction: List<Integer>,
  scale: Integer,
  excess: Integer,
  raising: [Integer],
  divisor: Integer,
) {
  claim direction.size == (old direction).size
  claim every column, n in direction {
    n.value() * divisor.value()
      == (old direction)[column].value() * scale.value()
        - excess.value() * whole.value_at(raising, column)
  }

  for column, edit n in direction {
    n = whole.divide_exactly(n.mul(scale).sub(excess.mul(raising[column])), divisor)
  }
}

// The plane through the pinned rows.
pub fn Basis.plane(self, dataset: Dataset) -> Plane {
  outcomes = @pins.map(pin => dataset.rows[pin.row].outcome)
  numerators = List.filled_by(dataset.width, column => {
    whole.dot(outcomes, @pins.map(pin => pin.direction[column]))
  })

  Plane { numerators, denominator: @determinant }
}
