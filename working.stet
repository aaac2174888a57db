part of mixedunits

// A sum as a clerk would work it, to compare with one that was written down.
pub type Working {
  pub readonly rows: List<Amount>,

  // There's one for each unit but the largest, in the order that they're worked: smallest first.
  pub readonly steps: List<Step>,
  pub readonly total: Amount,
}

// The adding up of one unit's figures, as in "26 pence: write 2, and carry 2".
pub data Step {
  symbol: Text,
  carried_in: Int,

  // The figures and what was carried in.
  sum: i128,
  written: Int,
  carried_out: Int,
}

pub spec fn sum_of_figures(rows: [Amount], unit: Int) -> Int { rows.sum(row => row.figure(unit)) }

pub spec fn last_carry(steps: [Step]) -> Int { steps.last()?.carried_out else 0 }

// Whether the step adds up this unit's figures as a clerk would.
pub spec fn Ladder.is_right_step(
  self,
  rows: [Amount],
  unit: Int,
  carried_in: Int,
  step: Step,
) -> Bool {
  base = @definition.bases.get(unit - 1) else return false
  step.symbol == @symbols()[unit]
    and step.carried_in == carried_in
    and step.sum == sum_of_figures(rows, unit) + carried_in
    and 0 <= step.written < base
    and step.carried_out * base + step.written == step.sum
}

// Whether each step, from the smallest unit up, takes the carry of the one before and writes the
// total's figure.
pub spec fn Ladder.are_right_steps(self, rows: [Amount], total: Amount, steps: [Step]) -> Bool {
  smallest = @definition.bases.size
  every index, step in steps {
    @is_right_step(rows, smallest - index, last_carry(steps[..index]), step)
      and step.written == total.figure(smallest - index)
  }
}

fn work_step(symbol: Str, base: Base, figures: i128, carried_in: Size) -> Step {
  require figures >= 0
  proved require figures + carried_in < (Size.max_items() + 1) * base

  claim result.symbol == symbol and 0 <= result.carried_out <= Size.max_items()
  claim result.carried_in == carried_in and result.sum == figures + carried_in
  claim 0 <= result.written < base
  claim result.carried_out * base + result.written == result.sum
  claim never panics

  sum = figures + carried_in
  Step { symbol, carried_in, sum, written: Int(sum % base), carried_out: Int(sum / base) }
}

// Adds up amounts on this ladder, and keeps the carries.
pub fn Ladder.working(self, rows: [Amount]) -> Working fails Refusal {
  claim succeeds == rows.all(row => @is_same_as(row.ladder))
  claim if succeeds { result.rows == rows and identical(result.total.ladder, self) }
  claim if succeeds { result.total.value() == rows.sum(row => row.value()) }
  claim if succeeds {
    result.steps.size == @bases().size and @are_right_steps(rows, result.total, result.steps)
  }

  claim if succeeds {
    result.total.figure(0) == sum_of_figures(rows, 0) + last_carry(result.steps)
  }

  total = @total(rows)
  proof @starting_a_working(rows, total)
  steps = @work_steps(rows, proof_only(total))
  proof @ending_a_working(rows, total, steps)
  Working { rows: copy rows, steps, total }
}

fn Ladder.work_steps(self, rows: [Amount], total: ProofOnly<Amount>) -> List<Step> {
  proved require @has_all(rows), identical(total.ladder, self), @is_worked_so_far(rows, total, [])
  claim result.size == @definition.bases.size and @is_worked_so_far(rows, total, result)

  symbols = @symbols()
  var steps = List<Step>(), carry = 0
  for position, layout in @definition.layouts {
    invariant @definition.bases.size - steps.size == @base_index(position, 0) + 1
    invariant @is_worked_so_far(rows, total, steps) and carry == last_carry(steps)
    invariant 0 <= carry <= Size.max_items()

    proof @layout_is(position)
    for index, base in layout.bases {
      spec unit = @base_index(position, index) + 1

      invariant @definition.bases.size - steps.size == unit
      invariant @is_worked_so_far(rows, total, steps) and carry == last_carry(steps)

      proof @base_is(position, index)
      var figures: i128 = 0
      for at, row in rows {
        invariant figures == sum_of_figures(rows[..at], unit) and figures <= at * (base - 1)

        proof row.figure_is_in_word(position, index)
        figures += layout.place(row.word_at(position), index)
      }

      step = work_step(symbols[symbols.size - 1 - steps.size], base, figures, carry)
      proof @taking_a_step(rows, total, steps, step)
      carry = step.carried_out
      steps.push(step)
    }
  }

  steps
}

// How a written total compares with the true one. The symbol is that of the smallest unit whose
// figure is wrong, which is where to start looking for the slip.
pub type Verdict = correct | over(by: Amount, symbol: Text) | under(by: Amount, symbol: Text)

Verdict is Shown {
  fn text(self) -> Text {
    match self {
      :correct => "correct"
      :over(by, symbol) => "{by} too much, and first wrong under {symbol}"
      :under(by, symbol) => "{by} too little, and first wrong under {symbol}"
    }
  }
}

// Whether this is the symbol of the smallest unit in which the two amounts' figures differ.
pub spec fn Amount.first_differs_under(self, other: Amount, symbol: Text) -> Bool {
  symbols = @ladder.symbols()
  any unit in 0..symbols.size {
    symbols[unit] == symbol
      and @figure(unit) != other.figure(unit)
      and every smaller in unit + 1..symbols.size { @figure(smaller) == other.figure(smaller) }
  }
}

// Checks a total that was written down.
pub fn Working.check(self, written: Amount) -> Verdict fails Refusal {
  claim succeeds == @total.ladder.is_same_as(written.ladder)
  claim if succeeds { (result is :correct) == (written.value() == @total.value()) }
  claim if succeeds and result is :over(by, _) { written.value() == @total.value() + by.value() }
  claim if succeeds and result is :under(by, _) { written.value() == @total.value() - by.value() }
  claim if succeeds and result is :over(by, symbol) | :under(by, symbol) {
    identical(by.ladder, written.ladder) and written.first_differs_under(@total, symbol)
  }

  order = @total.compare(written)
  if order == 0 { return :correct }

  // The difference is zero in each place below the first wrong one.
  by = if order < 0 { written.minus(@total) } else { @total.minus(written) }
  unit = by.smallest_unit_used()

  proof if order < 0 {
    adding_zeros(@total, by, written, unit)
  } else {
    adding_zeros(written, by, @total, unit)
  }

  symbol = by.ladder.symbols()[unit]
  if order < 0 { :over(by, symbol) } else { :under(by, symbol) }
}

// Returns the smallest unit whose figure isn't zero, or else the largest, which is number 0.
fn Amount.smallest_unit_used(self) -> Int {
  if @smaller_places().find_last_where(value => value != 0) is some(index) { index + 1 } else { 0 }
}

// Prints as a table with a column for each unit, and each carry under the unit that it goes into.
Working is Shown {
  fn text(self) -> Text {
    var lines: List<List<Text>> = [[""] + @total.ladder.symbols()]
    for row in @rows { lines.push([""] + figures_of(row)) }

    steps = @steps.reversed()
    lines.push(["carried"] + steps.map(step => "{step.carried_out}"))
    lines.push(["comes to", "{@total.largest_place()}"] + steps.map(step => "{step.sum}"))
    lines.push(["total"] + figures_of(@total))
    unicode.format_table(lines, [:left] + List<unicode.Align>.filled(steps.size + 1, :right))
  }
}

fn figures_of(amount: Amount) -> List<Text> {
  ["{amount.largest_place()}"] + amount.smaller_places().map(value => "{value}")
}
