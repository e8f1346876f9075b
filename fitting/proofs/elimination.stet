// Why the pins' directions stay an inverse of their rows through each pivot.
part of basis

// How far a shift moves what the pin at `slot` holds. The first `placed` pins each hold a row, and
// the others still hold their own coefficient.
spec fn Basis.movement(self, shift: Shift, slot: Int, placed: Int, dataset: Dataset) -> Int {
  if 0 <= slot < min(placed, @pins.size) and @pins[slot].row < dataset.rows.size {
    shift.lift(dataset.rows[@pins[slot].row])
  } else {
    shift.amount(slot)
  }
}

spec fn Basis.direction(self, slot: Int) -> Shift {
  if 0 <= slot < @pins.size { Shift.of(@pins[slot].direction) } else { Shift { amounts: [] } }
}

spec fn Basis.has_shape(self, dataset: Dataset) -> Bool {
  @pins.size == dataset.width and every pin in @pins { pin.direction.size == dataset.width }
}

spec fn Basis.moves_own_pins(self, placed: Int, dataset: Dataset) -> Bool {
  every slot in 0..dataset.width {
    every other in 0..dataset.width {
      @movement(@direction(slot), other, placed, dataset)
        == if slot == other { @determinant.value() } else { 0 }
    }
  }
}

spec fn Basis.holds_still(self, shift: Shift, placed: Int, dataset: Dataset) -> Bool {
  every slot in 0..dataset.width { @movement(shift, slot, placed, dataset) == 0 }
}

spec fn Basis.is_rigid(self, placed: Int, dataset: Dataset) -> Bool {
  every shift: Shift {
    if @holds_still(shift, placed, dataset) { shift.is_zero_in(0, dataset.width) }
  }
}

spec fn Basis.is_inverse(self, placed: Int, dataset: Dataset) -> Bool {
  @has_shape(dataset)
    and 0 <= placed <= dataset.width
    and (every slot in 0..placed { @pins[slot].row < dataset.rows.size })
    and @moves_own_pins(placed, dataset)
    and @is_rigid(placed, dataset)
}

// What `pivot` does to each pin but the one that it moves.
spec fn eliminates(pin: Pin, before: Basis, at: Int, slot: Int, row: Row, width: Int) -> Bool {
  lift = before.direction(slot).lift(row)
  excess = before.direction(at).lift(row) * if lift < 0 { -1 } else { 1 }
  every column in 0..width {
    before.determinant.value() * whole.value_at(pin.direction, column)
      == max(lift, -lift) * before.direction(at).amount(column)
        - excess * before.direction(slot).amount(column)
  }
}

spec fn Basis.is_pivot_of(self, before: Basis, slot: Int, entering: Int, dataset: Dataset) -> Bool {
  0 <= slot < dataset.width
    and 0 <= entering < dataset.rows.size
    and @has_shape(dataset)
    and before.has_shape(dataset)
    and {
      row = dataset.rows[entering]
      lift = before.direction(slot).lift(row)
      sign = if lift < 0 { -1 } else { 1 }
      @determinant.value() == sign * lift
        and @pins[slot].row == entering
        and (every column in 0..dataset.width {
          @direction(slot).amount(column) == sign * before.direction(slot).amount(column)
        })
        and every at in 0..dataset.width {
          if at != slot {
            @pins[at].row == before.pins[at].row
              and eliminates(@pins[at], before, at, slot, row, dataset.width)
          }
        }
    }
}

proof fn movement_is_linear(
  basis: Basis,
  slot: Int,
  placed: Int,
  dataset: Dataset,
  a: Int,
  first: Shift,
  b: Int,
  second: Shift,
  c: Int,
  total: Shift,
) {
  require 0 <= slot < dataset.width
  require every at in 0..dataset.width {
    a * first.amount(at) + b * second.amount(at) == c * total.amount(at)
  }

  claim a * basis.movement(first, slot, placed, dataset)
      + b * basis.movement(second, slot, placed, dataset)
    == c * basis.movement(total, slot, placed, dataset)

  if slot < min(placed, basis.pins.size) and basis.pins[slot].row < dataset.rows.size {
    shift.lift_is_linear(dataset.rows[basis.pins[slot].row], a, first, b, second, c, total)
  }
}

proof fn pivot_moves_own_pin(
  after: Basis,
  before: Basis,
  slot: Int,
  entering: Int,
  placed: Int,
  dataset: Dataset,
  at: Int,
  other: Int,
) {
  require before.is_inverse(placed, dataset), slot <= placed
  require after.is_pivot_of(before, slot, entering, dataset)
  require 0 <= at < dataset.width, 0 <= other < dataset.width

  claim after.movement(after.direction(at), other, max(placed, slot + 1), dataset)
    == if at == other { after.determinant.value() } else { 0 }

  now = max(placed, slot + 1)
  row = dataset.rows[entering]
  pivot = before.direction(slot)
  sign = if pivot.lift(row) < 0 { -1 } else { 1 }
  own = before.direction(at)
  prove after.movement(pivot, other, now, dataset)
      == if other == slot { pivot.lift(row) } else { 0 } by {
    prove before.movement(pivot, other, placed, dataset)
      == if other == slot { before.determinant.value() } else { 0 }
  }

  if at == slot {
    movement_is_linear(after, other, now, dataset, sign, pivot, 0, pivot, 1, after.direction(at))
  } else {
    prove eliminates(after.pins[at], before, at, slot, row, dataset.width)
    prove before.movement(own, other, placed, dataset)
      == if other == at { before.determinant.value() } else { 0 }
    prove after.movement(own, other, now, dataset)
      == if other == slot { own.lift(row) } else { before.movement(own, other, placed, dataset) }
    movement_is_linear(
      after,
      other,
      now,
      dataset,
      after.determinant.value(),
      own,
      -(own.lift(row) * sign),
      pivot,
      before.determinant.value(),
      after.direction(at),
    )
  }
}

// A shift that holds the new pins still can only have moved the old pin at `slot`, so it's a
// multiple of that pin's direction. That moves the entering row, so the multiple is 0.
proof fn pivot_stays_rigid(
  after: Basis,
  before: Basis,
  slot: Int,
  entering: Int,
  placed: Int,
  dataset: Dataset,
  change: Shift,
) {
  require before.is_inverse(placed, dataset), slot <= placed
  require after.is_pivot_of(before, slot, entering, dataset)
  require after.holds_still(change, max(placed, slot + 1), dataset)

  claim change.is_zero_in(0, dataset.width)

  now = max(placed, slot + 1)
  determinant = before.determinant.value()
  pivot = before.direction(slot)
  moved = before.movement(change, slot, placed, dataset)
  rest = Shift.mix(determinant, change, -moved, pivot, dataset.width)
  prove every other in 0..dataset.width {
    if other != slot { before.movement(change, other, placed, dataset) == 0 }
  } by {
    prove after.movement(change, other, now, dataset) == 0
  }

  prove every other in 0..dataset.width { before.movement(rest, other, placed, dataset) == 0 } by {
    movement_is_linear(before, other, placed, dataset, determinant, change, -moved, pivot, 1, rest)
    prove before.movement(pivot, other, placed, dataset)
      == if other == slot { determinant } else { 0 }
  }

  prove before.holds_still(rest, placed, dataset)
  prove rest.is_zero_in(0, dataset.width)
  shift.lift_is_linear(dataset.rows[entering], determinant, change, -moved, pivot, 0, rest)
  prove after.movement(change, slot, now, dataset) == 0
  prove moved == 0
  prove before.holds_still(change, placed, dataset)
}

proof fn pivot_keeps_inverse(
  after: Basis,
  before: Basis,
  slot: Int,
  entering: Int,
  placed: Int,
  dataset: Dataset,
) {
  require before.is_inverse(placed, dataset), slot <= placed
  require after.is_pivot_of(before, slot, entering, dataset)

  claim after.is_inverse(max(placed, slot + 1), dataset)

  now = max(placed, slot + 1)
  prove every at in 0..dataset.width {
    every other in 0..dataset.width {
      after.movement(after.direction(at), other, now, dataset)
        == if at == other { after.determinant.value() } else { 0 }
    }
  } by {
    pivot_moves_own_pin(after, before, slot, entering, placed, dataset, at, other)
  }

  prove every change: Shift {
    if after.holds_still(change, now, dataset) { change.is_zero_in(0, dataset.width) }
  } by {
    pivot_stays_rigid(after, before, slot, entering, placed, dataset, change)
  }
}

// The same facts without the slots, so that they don't depend on the pins' order.
spec fn Basis.is_inverse_by_rows(self, dataset: Dataset) -> Bool {
  @has_shape(dataset)
    and @pins.all_distinct(pin => pin.row)
    and (every pin in @pins { pin.row < dataset.rows.size })
    and (every pin in @pins {
      every other in @pins {
        Shift.of(pin.direction).lift(dataset.rows[other.row])
          == if pin.row == other.row { @determinant.value() } else { 0 }
      }
    })
    and every change: Shift {
      if every pin in @pins { change.lift(dataset.rows[pin.row]) == 0 } {
        change.is_zero_in(0, dataset.width)
      }
    }
}

proof fn slots_are_rows(basis: Basis, dataset: Dataset) {
  claim basis.is_inverse(dataset.width, dataset) == basis.is_inverse_by_rows(dataset)

  width = dataset.width
  if basis.has_shape(dataset) and every pin in basis.pins { pin.row < dataset.rows.size } {
    prove every slot, pin in basis.pins {
      every at, other in basis.pins {
        basis.movement(basis.direction(slot), at, width, dataset)
          == Shift.of(pin.direction).lift(dataset.rows[other.row])
      }
    }
  }
}

proof fn order_of_pins_is_ignored(after: Basis, before: Basis, dataset: Dataset) {
  require before.is_inverse(dataset.width, dataset)
  require is_permutation(after.pins, before.pins),
    after.determinant.value() == before.determinant.value()

  claim after.is_inverse(dataset.width, dataset)

  slots_are_rows(before, dataset)
}

// The next pin's direction changes no later coefficient, since the later pins still hold those.
proof fn idle_pin_is_dependent(basis: Basis, placed: Int, dataset: Dataset) {
  require basis.is_inverse(placed, dataset), placed < dataset.width
  require every row in dataset.rows { basis.direction(placed).lift(row) == 0 }

  claim shift.is_dependent(placed, dataset)

  idle = basis.direction(placed)
  prove every column in placed..dataset.width {
    idle.amount(column) == basis.movement(idle, column, placed, dataset)
  }
}
