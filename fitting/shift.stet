// Changes to a plane's coefficients, for claims about which rows are enough to fix a plane.
import big { Integer }
import ../numbers/whole
import ./dataset { Dataset, Row }

// What's added to each coefficient. Whole numbers are enough, since only their ratios matter.
pub spec data Shift { amounts: List<Int> }

pub spec fn Shift.of(numbers: [Integer]) -> Shift {
  claim every column: Int { result.amount(column) == whole.value_at(numbers, column) }

  Shift { amounts: numbers.map(number => number.value()) }
}

// The first shift times `a`, plus the second times `b`.
pub spec fn Shift.mix(a: Int, first: Shift, b: Int, second: Shift, width: Int) -> Shift {
  claim every column in 0..width {
    result.amount(column) == a * first.amount(column) + b * second.amount(column)
  }

  Shift { amounts: range_list(0, width).map(at => a * first.amount(at) + b * second.amount(at)) }
}

pub spec fn Shift.amount(self, column: Int) -> Int {
  if 0 <= column < @amounts.size { @amounts[column] } else { 0 }
}

pub spec fn Shift.is_zero_in(self, columns_from: Int, to: Int) -> Bool {
  every column in columns_from..to { @amount(column) == 0 }
}

// How far the shift raises a plane at this row.
pub spec fn Shift.lift(self, row: Row) -> Int {
  range_list(0, row.terms.size).sum(at => whole.value_at(row.terms, at) * @amount(at))
}

// A plane can't change without moving at one of these rows.
pub spec fn fixes_a_plane(support: [Size], dataset: Dataset) -> Bool {
  every shift: Shift {
    if every row in support {
      row < dataset.rows.size and shift.lift(dataset.rows[row]) == 0
    } {
      shift.is_zero_in(0, dataset.width)
    }
  }
}

// This column of the dataset is a linear combination of the ones before it.
pub spec fn is_dependent(column: Int, dataset: Dataset) -> Bool {
  any shift: Shift { shift.cancels(column, dataset) }
}

pub spec fn is_first_dependent(column: Int, dataset: Dataset) -> Bool {
  0 <= column < dataset.width and is_dependent(column, dataset) and are_independent(column, dataset)
}

// None of the first `count` columns is dependent.
pub spec fn are_independent(count: Int, dataset: Dataset) -> Bool {
  every column in 0..count { not is_dependent(column, dataset) }
}

// The shift changes this column's coefficient and no later one, and yet it moves no row.
pub spec fn Shift.cancels(self, column: Int, dataset: Dataset) -> Bool {
  @amount(column) != 0
    and @is_zero_in(column + 1, dataset.width)
    and every row in dataset.rows { @lift(row) == 0 }
}

pub proof fn lift_is_dot(numbers: [Integer], row: Row) {
  claim Shift.of(numbers).lift(row) == whole.dot_value(row.terms, numbers)
}

pub proof fn lift_is_linear(
  row: Row,
  a: Int,
  first: Shift,
  b: Int,
  second: Shift,
  c: Int,
  total: Shift,
) {
  require every at in 0..row.terms.size {
    a * first.amount(at) + b * second.amount(at) == c * total.amount(at)
  }

  claim a * first.lift(row) + b * second.lift(row) == c * total.lift(row)

  first_terms_are_linear(row.terms, a, first, b, second, c, total, row.terms.size)
}

proof fn first_terms_are_linear(
  terms: [Integer],
  a: Int,
  first: Shift,
  b: Int,
  second: Shift,
  c: Int,
  total: Shift,
  count: Int,
) {
  require count >= 0
  require every at in 0..count {
    a * first.amount(at) + b * second.amount(at) == c * total.amount(at)
  }

  decreases count

  claim a * range_list(0, count).sum(at => whole.value_at(terms, at) * first.amount(at))
      + b * range_list(0, count).sum(at => whole.value_at(terms, at) * second.amount(at))
    == c * range_list(0, count).sum(at => whole.value_at(terms, at) * total.amount(at))

  if count > 0 {
    last = count - 1
    first_terms_are_linear(terms, a, first, b, second, c, total, last)
    prove a * first.amount(last) + b * second.amount(last) == c * total.amount(last)
  }
}
