// Shows that a working's steps write the true total, and that a verdict names the right unit.
part of mixedunits

spec fn Ladder.has_all(self, rows: [Amount]) -> Bool {
  every row in rows { identical(row.ladder, self) }
}

spec fn sum_of_counts(rows: [Amount], unit: Int) -> Int { rows.sum(row => row.count_of(unit)) }

proof fn Ladder.counts_of_smallest(self, rows: [Amount]) {
  require @has_all(rows)
  claim sum_of_counts(rows, @definition.bases.size) == rows.sum(row => row.value())

  prove every row in rows { row.count_of(@definition.bases.size) == row.value() }
}

proof fn Ladder.dividing_out_a_column(self, rows: [Amount], unit: Int) {
  require @has_all(rows), 0 < unit <= @definition.bases.size
  claim sum_of_counts(rows, unit)
    == sum_of_counts(rows, unit - 1) * @definition.bases[unit - 1] + sum_of_figures(rows, unit)

  if rows.last() is some(row) {
    earlier = rows[..rows.size - 1]
    @dividing_out_a_column(earlier, unit)
    row.dividing_out_a_place(unit)
  }
}

// Whether these steps are right so far, and what they carry makes up the rest of the total.
spec fn Ladder.is_worked_so_far(self, rows: [Amount], total: Amount, steps: [Step]) -> Bool {
  opaque
  unit = @definition.bases.size - steps.size
  @are_right_steps(rows, total, steps)
    and total.count_of(unit) == sum_of_counts(rows, unit) + last_carry(steps)
}

proof fn Ladder.starting_a_working(self, rows: [Amount], total: Amount) {
  require @has_all(rows),
    identical(total.ladder, self),
    total.value() == rows.sum(row => row.value())
  claim @is_worked_so_far(rows, total, [])

  @counts_of_smallest(rows)
}

proof fn Ladder.taking_a_step(self, rows: [Amount], total: Amount, steps: [Step], step: Step) {
  spec unit = @definition.bases.size - steps.size

  require @has_all(rows), identical(total.ladder, self), unit > 0
  require @is_worked_so_far(rows, total, steps)
  require @is_right_step(rows, unit, last_carry(steps), step)

  claim @is_worked_so_far(rows, total, steps + [step])

  @dividing_out_a_column(rows, unit)
  total.dividing_out_a_place(unit)
  scaling_keeps_order(
    total.count_of(unit - 1),
    sum_of_counts(rows, unit - 1) + step.carried_out,
    @definition.bases[unit - 1],
  )
}

proof fn Ladder.ending_a_working(self, rows: [Amount], total: Amount, steps: [Step]) {
  require @is_worked_so_far(rows, total, steps), steps.size == @definition.bases.size
  claim @are_right_steps(rows, total, steps)
  claim total.figure(0) == sum_of_figures(rows, 0) + last_carry(steps)

  unfold @is_worked_so_far(rows, total, steps)
}

// Adding an amount whose figures below some unit are all zero leaves those figures alone.
proof fn adding_zeros(less: Amount, by: Amount, more: Amount, unit: Int) {
  spec last = by.ladder.definition.bases.size

  require identical(less.ladder, by.ladder), identical(more.ladder, by.ladder)
  require more.value() == less.value() + by.value(), 0 <= unit <= last
  require every smaller in unit + 1..=last { by.figure(smaller) == 0 }
  decreases last - unit

  claim more.count_of(unit) == less.count_of(unit) + by.count_of(unit)
  claim (by.count_of(unit) == 0) == (by.value() == 0)
  claim (more.figure(unit) == less.figure(unit)) == (by.figure(unit) == 0)
  claim every smaller in unit + 1..=last { more.figure(smaller) == less.figure(smaller) }

  if unit < last {
    adding_zeros(less, by, more, unit + 1)
    adding_in_a_place(less, by, more, unit + 1)
  }

  if unit > 0 { adding_in_a_place(less, by, more, unit) }
}

proof fn adding_in_a_place(less: Amount, by: Amount, more: Amount, unit: Int) {
  require identical(less.ladder, by.ladder), identical(more.ladder, by.ladder)
  require 0 < unit <= by.ladder.definition.bases.size
  require more.count_of(unit) == less.count_of(unit) + by.count_of(unit)
  claim (more.figure(unit) == less.figure(unit)) == (by.figure(unit) == 0)
  claim if by.figure(unit) == 0 {
    more.count_of(unit - 1) == less.count_of(unit - 1) + by.count_of(unit - 1)
      and (by.count_of(unit - 1) == 0) == (by.count_of(unit) == 0)
  }

  base = by.ladder.definition.bases[unit - 1]
  less.dividing_out_a_place(unit)
  by.dividing_out_a_place(unit)
  more.dividing_out_a_place(unit)
  scaling_keeps_order(
    more.count_of(unit - 1),
    less.count_of(unit - 1) + by.count_of(unit - 1),
    base,
  )
}
