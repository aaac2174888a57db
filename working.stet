part of mixedunits

// A sum as a clerk would work it, to compare with one that was written down.
pub type Working {
  pub readonly rows: List<Amount>,

  // There's one for each unit but the largest, in the order that they're worked: smallest first.
  pub readonly steps: List<Step>,
  pub readonly total: Amount,
}

// The adding up of one unit's figures, as in "26 pence: write 2, and carry 2".
pub data Step {
  symbol: Text,
  carried_in: Int,

  // The figures and what was carried in.
  sum: i128,
  written: Int,
  carried_out: Int,
}

fn work_step(symbol: Str, base: Base, figures: i128, carried_in: Size) -> Step {
  require figures >= 0

  claim result.carried_in == carried_in and result.sum == figures + carried_in
  claim 0 <= result.written < base
  claim result.carried_out * base + result.written == result.sum

  sum = figures + carried_in
  Step { symbol, carried_in, sum, written: Int(sum % base), carried_out: Int(sum / base) }
}

// Adds up amounts on this ladder, and keeps the carries.
pub fn Ladder.working(self, rows: [Amount]) -> Working fails Refusal {
  claim succeeds == rows.all(row => @is_same_as(row.ladder))

  total = @total(rows)
  Working { rows: copy rows, steps: @work_steps(rows), total }
}

fn Ladder.work_steps(self, rows: [Amount]) -> List<Step> {
  symbols = @symbols()
  var steps = List<Step>(), carry = 0
  for position, layout in @definition.layouts {
    for index, base in layout.bases {
      var figures: i128 = 0
      for row in rows { figures += layout.place(row.word_at(position), index) }
      step = work_step(symbols[symbols.size - 1 - steps.size], base, figures, carry)
      carry = step.carried_out
      steps.push(step)
    }
  }

  steps
}

// How a written total compares with the true one. The symbol is that of the smallest unit whose
// figure is wrong, which is where to start looking for the slip.
pub type Verdict = correct | over(by: Amount, symbol: Text) | under(by: Amount, symbol: Text)

Verdict is Shown {
  fn text(self) -> Text {
    match self {
      :correct => "correct"
      :over(by, symbol) => "{by} too much, and first wrong under {symbol}"
      :under(by, symbol) => "{by} too little, and first wrong under {symbol}"
    }
  }
}

// Checks a total that was written down.
pub fn Working.check(self, written: Amount) -> Verdict fails Refusal {
  claim if succeeds { @total.ladder.is_same_as(written.ladder) }

  order = @total.compare(written)
  if order == 0 { return :correct }

  // The difference is zero in each place below the first wrong one.
  by = if order < 0 { written.minus(@total) } else { @total.minus(written) }
  first_wrong = by.smaller_places().find_last_where(value => value != 0)
  symbol = by.ladder.symbols()[if first_wrong is some(index) { index + 1 } else { 0 }]
  if order < 0 { :over(by, symbol) } else { :under(by, symbol) }
}

// Prints as a table with a column for each unit, and each carry under the unit that it goes into.
Working is Shown {
  fn text(self) -> Text {
    var lines: List<List<Text>> = [[""] + @total.ladder.symbols()]
    for row in @rows { lines.push([""] + figures_of(row)) }

    steps = @steps.reversed()
    lines.push(["carried"] + steps.map(step => "{step.carried_out}"))
    lines.push(["comes to", "{@total.largest_place()}"] + steps.map(step => "{step.sum}"))
    lines.push(["total"] + figures_of(@total))
    unicode.format_table(lines, [:left] + List<unicode.Align>.filled(steps.size + 1, :right))
  }
}

fn figures_of(amount: Amount) -> List<Text> {
  ["{amount.largest_place()}"] + amount.smaller_places().map(value => "{value}")
}
