// Finds the plane with the least loss, by Barrodale and Roberts's form of the simplex method. Each
// *pivot* releases one pin, tilts the plane for as long as its loss falls, and pins it to the row
// where it stops.
//
// Ties could make the pivots go round in a circle, so they're broken as if row i's outcome were
// higher by e^(i + 1), for an e too small to change any other comparison. With these *nudges*, only
// the pinned rows lie on the plane, and it never meets two rows at once. So each pivot really moves
// the plane, to a lower loss or to lower coefficients at the same loss, and no basis comes back.
import big { Integer }
import ../numbers/fraction { Fraction }
import ../numbers/whole { Positive }
import ./basis { Basis, DependentColumn, pins_fix_a_plane }
import ./certificate { Pull }
import ./dataset { Dataset }
import ./plane { Plane, Rates }
import ./shift

part proofs/counting

// A dataset, and the basis that pivoting has reached on it.
internal type Simplex { pub readonly dataset: Dataset, pub readonly basis: Basis }
  claim @basis.is_for(@dataset)

// The pulls are the evidence that `certificate.is_certified` asks for.
pub data Solution { plane: Plane, support: List<Size>, pulls: List<Pull> }

internal table Side | sign: Int {
  above             | 1
  below             | -1
  pinned            | 0
}

// Where the rows stand against a basis's plane. `net_pull` adds up the terms of the rows that
// aren't pinned, each times its weight and its side's rate.
data Position { residuals: List<Integer>, sides: List<Side>, net_pull: List<Integer> }

// A way to release a pin, by raising or lowering the plane at its row. `slope` is how fast the loss
// changes as the plane starts to move along `direction`.
data Tilt { slot: Size, direction: List<Integer>, slope: Integer }

// A row that a tilting plane will meet, when it has moved by `gap / speed`.
data Meeting { row: Size, side: Side, gap: Integer, speed: Integer }

// Starts at the first rows that are enough to fix a plane, trying any preferred ones first.
internal fn Simplex.new(take dataset: Dataset, preferred: [Size] = []) -> Simplex
    fails DependentColumn {
  claim if succeeds {
    identical(result.dataset, dataset) and shift.are_independent(dataset.width, dataset)
  }

  claim if fails DependentColumn { column } { shift.is_first_dependent(column, dataset) }

  basis = Basis(dataset, preferred)
  Simplex { dataset, basis }
}

// Pins as many of these rows as are independent, and makes up the number from the old pins.
internal fn Simplex.move_to(edit self, rows: [Size]) { @basis.move_to(@dataset, rows) }

// Pivots from any basis to the best one. If several planes have the least loss, that's the one with
// the lowest first coefficient, then the lowest second, and so on.
internal fn Simplex.solve(edit self, percentile: Fraction) -> Solution {
  claim terminates
  claim shift.fixes_a_plane(result.support, @dataset)

  var visited = Set<List<Size>>()
  loop {
    // There are only so many supports, and each pass uses one up or else panics.
    invariant every each in visited { is_choice(each, @dataset) }
    invariant visited.size <= @dataset.rows.size.power(@dataset.width) by {
      choices_are_limited(visited.keys(), @dataset)
    }

    decreases @dataset.rows.size.power(@dataset.width) - visited.size

    support = @basis.support()
    proof pins_fix_a_plane(@basis, support, @dataset)
    if not visited.add(support) { panic("the nudges keep a basis from coming back") }
    if @pivot_or_finish(percentile) is some(solution) { return solution }
  }
}

// Pivots once, or returns the solution if the basis is already the best.
internal fn Simplex.pivot_or_finish(edit self, percentile: Fraction) -> Solution? {
  claim if result is some(solution) { shift.fixes_a_plane(solution.support, @dataset) }

  (rates, plane) = (Rates(percentile), @basis.plane(@dataset))
  position = Position(@basis, plane, @dataset, rates)
  tilt = best_tilt(@basis, position, @dataset, rates) else {
    support = @basis.support()
    proof pins_fix_a_plane(@basis, support, @dataset)
    return Solution { plane, support, pulls: pulls(@basis, position, rates) }
  }

  entering = stopping_row(tilt, @basis, position, @dataset, rates)
  @basis.swap(@dataset, tilt.slot, entering)
  none
}

fn Position.new(basis: Basis, plane: Plane, dataset: Dataset, rates: Rates) -> Position {
  residuals = dataset.rows.map(row => plane.residual(row))
  sides = List.filled_by(residuals.size, row => side_of(row, residuals[row], basis, dataset))
  net_pull = dataset.weights.totals(dataset.width, (sums, at, factor) => {
    pull = factor.mul(rate_on(sides[at], rates))
    for column, edit sum in sums { sum = sum.add(pull.mul(dataset.rows[at].terms[column])) }
  })

  Position { residuals, sides, net_pull }
}

internal fn side_of(row: Size, residual: Integer, basis: Basis, dataset: Dataset) -> Side {
  if not residual.is_zero() {
    return if residual.negative { :below } else { :above }
  }

  // The largest nudge that matters decides. That's an earlier pin's, or else the row's own.
  for pin in basis.pins {
    if pin.row == row { return :pinned }
    if pin.row > row { break }
    lift = pin.lift(dataset.rows[row])
    if not lift.is_zero() {
      return if lift.negative { :above } else { :below }
    }
  }

  :above
}

fn rate_on(side: Side, rates: Rates) -> Integer {
  match side {
    :above => rates.above
    :below => rates.below
    :pinned => whole.zero()
  }
}

// Returns the tilt that helps most, or none if the basis is the best. A direction moves its pin's
// scaled row by a fixed amount, so its slope takes that row's multiplier to compare with another's.
fn best_tilt(basis: Basis, position: Position, dataset: Dataset, rates: Rates) -> Tilt? {
  var best: Tilt? = none, steepest = whole.one()
  for slot, pin in basis.pins {
    others = whole.dot(position.net_pull, pin.direction)
    own = dataset.weights.get(pin.row).mul(basis.determinant)
    raise = Tilt { slot, direction: pin.direction, slope: others.add(own.mul(rates.below)).neg() }
    lower = Tilt {
      slot,
      direction: pin.direction.map(n => n.neg()),
      slope: others.add(own.mul(rates.above)),
    }

    for tilt in [raise, lower] {
      if not is_downhill(tilt.slope, tilt.direction) { continue }
      unscaled = tilt.slope.mul(dataset.rows[pin.row].multiplier)
      if unscaled.compare(steepest) < 0 { (best, steepest) = (tilt, unscaled) }
    }
  }

  best
}

// Where the loss is level, downhill is toward lower coefficients.
fn is_downhill(slope: Integer, direction: [Integer]) -> Bool {
  if not slope.is_zero() { return slope.negative }
  leading = direction.first_where(n => not n.is_zero()) else panic("a direction isn't all zeros")
  leading.negative
}

// Follows a tilt past one row after another, and returns the one beyond which it no longer helps.
fn stopping_row(
  tilt: Tilt,
  basis: Basis,
  position: Position,
  dataset: Dataset,
  rates: Rates,
) -> Size {
  var meetings = List<Meeting>()
  for at, row in dataset.rows {
    side = position.sides[at]
    speed = whole.dot(row.terms, tilt.direction).mul_int(side.sign)
    if speed.sign() > 0 {
      meetings.push(Meeting { row: at, side, gap: position.residuals[at].abs(), speed })
    }
  }

  // Most tilts stop after a few rows, so a heap saves sorting the rest.
  var ahead = Heap.of(meetings, (a, b) => is_sooner(a, b, basis, dataset))
  var rises = List.filled(dataset.rows.size, whole.zero())
  jump = rates.above.sub(rates.below)

  // The exact slope takes a pass over the rows, so an estimate decides unless it's too near 0. With
  // this many bits, any row's rise is more than the margin, so that happens at most once.
  bits = 64 + (dataset.rows.map(row => row.multiplier.magnitude.bit_length()).max() else 0)
  margin = Integer.from_int(dataset.rows.size + 1)  // Each rounding adds less than 1.
  var estimate = rounded_up(tilt.slope, dataset.weights.denominator, bits)
  while ahead.pop((a, b) => is_sooner(a, b, basis, dataset)) is some(meeting) {
    row = meeting.row
    rises[row] = jump.mul(meeting.speed)
    estimate = estimate.add(rounded_up(rises[row], dataset.rows[row].multiplier, bits))
    if estimate.negative { continue }
    if estimate.compare(margin) > 0 { return row }
    if not is_downhill(tilt.slope.add(dataset.weights.total(rises)), tilt.direction) { return row }
  }

  panic("the loss rises once the plane has passed every row")
}

// The quotient in units of 2^-bits.
fn rounded_up(dividend: Integer, divisor: Positive, bits: Size) -> Integer {
  dividend.shl(bits).div_rounded(divisor, :ceiling) else panic("a positive number isn't 0")
}

fn is_sooner(a: Meeting, b: Meeting, basis: Basis, dataset: Dataset) -> Bool {
  // This only saves two multiplications. On a sketch with no predictors every speed is the same,
  // and these comparisons are much of a fit's work.
  order = if a.speed == b.speed {
    a.gap.compare(b.gap)
  } else {
    a.gap.mul(b.speed).compare(b.gap.mul(a.speed))
  }

  if order != 0 { return order < 0 }

  // The largest nudge that changes the two gaps unequally decides. A pin's nudge lifts the plane.
  for pin in basis.pins {
    if pin.row > min(a.row, b.row) { break }
    closing_a = pin.lift(dataset.rows[a.row]).mul_int(a.side.sign)
    closing_b = pin.lift(dataset.rows[b.row]).mul_int(b.side.sign)
    nudged_order = closing_a.mul(b.speed).compare(closing_b.mul(a.speed))
    if nudged_order != 0 { return nudged_order > 0 }
  }

  // Otherwise it's the earlier row's own, which brings it closer only if it's below the plane.
  if a.row < b.row { a.side is :below } else { b.side is :above }
}

// Each free row pulls at its side's rate, and the pinned rows balance them.
fn pulls(basis: Basis, position: Position, rates: Rates) -> List<Pull> {
  var all =
    position.sides.map(side => Pull.times_weight(basis.determinant.mul(rate_on(side, rates))))
  for pin in basis.pins {
    all[pin.row] = :outright(whole.dot(position.net_pull, pin.direction).neg())
  }

  all
}
