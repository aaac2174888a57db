part of mixedunits

// A long list of amounts on one ladder, such as a ledger's. A row of one word takes eight bytes,
// and its ladder is checked just once, so a Column is much smaller and quicker to total than a
// List.
pub type Column {
  pub readonly ladder: Ladder,

  // Each row's low word.
  lows: List<u64>,

  // The rest of each row that has more than one word, in the order of the rows.
  highs: List<HighWords>,
}
  claim @ladder.layout_at(0).allows_all(@lows)
  claim every high in @highs { @ladder.allows([0] + high.words) and high.row < @lows.size }
  claim every later in 0..@highs.size {
    every earlier in 0..later { @highs[earlier].row < @highs[later].row }
  }

type HighWords { row: Size, words: List<u64> } where words.size > 0 and words[words.size - 1] != 0

// The value of the amount that was pushed as this row.
pub spec fn Column.row_value(self, row: Int) -> Int {
  @ladder.layout_at(0).value(word_in(@lows, row)) + @ladder.highs_value(@highs, row, row + 1)
}

pub spec fn Column.value_between(self, start: Int, end: Int) -> Int {
  range_list(start, end).sum(row => @row_value(row))
}

pub fn Column.new(ladder: Ladder) -> Column {
  claim identical(result.ladder, ladder) and result.size() == 0

  Column { ladder, lows: [], highs: [] }
}

pub fn Column.size(self) -> Size { @lows.size }

// Adds a row at the bottom.
pub fn Column.push(edit self, amount: Amount) fails Refusal {
  claim succeeds == (old @ladder).is_same_as(amount.ladder)
  claim if fails { identical(self, old self) }
  claim if succeeds {
    identical(@ladder, old @ladder) and @size() == (old self).size() + 1
  }

  claim if succeeds { @row_value((old self).size()) == amount.value() }
  claim every row in 0..(old self).size() { @row_value(row) == (old self).row_value(row) }

  @ladder.check_amount(amount)
  proof {
    @ladder.allows_high(amount.low, amount.high)
    @ladder.low_and_high(amount.low, amount.high)
    @ladder.highs_in_rows(@highs, @lows.size, @lows.size + 1, 0, 0)
  }

  if not amount.high.is_empty() {
    @highs.push(HighWords { row: @lows.size, words: amount.high })
  }

  @lows.push(amount.low)
}

// Returns a row, counting from 0.
pub fn Column.get(self, row: Int) -> Amount? {
  claim (result is not none) == (0 <= row < @size())
  claim if result is some(amount) {
    identical(amount.ladder, @ladder) and amount.value() == @row_value(row)
  }

  low = try @lows.get(row)
  high = @highs_between(row, row + 1).first()?.words else []
  proof @ladder.low_and_high(low, high)
  Amount { ladder: @ladder, low, high }
}

pub fn Column.total(self) -> Amount {
  claim identical(result.ladder, @ladder) and result.value() == @value_between(0, @size())

  @subtotal(0, @size())
}

// Returns the sum of the rows from `start` up to but not including `end`, such as those of one
// page.
pub fn Column.subtotal(self, start: Int, end: Int) -> Amount {
  require 0 <= start <= end <= @size()
  claim identical(result.ladder, @ladder) and result.value() == @value_between(start, end)

  proof {
    @ladder.layout_is(0)
    @ladder.one_carry()
    @rows_add_up(start, end)
  }

  layout = @ladder.definition.layouts[0]
  (low, carries) = layout.total(@lows[start..end])
  proof @ladder.one_word(low)
  var total = Amount { ladder: @ladder, low, high: [] }
  if carries > 0 {
    // A carry is worth a whole low word, so the amount that these make has no low word of its own.
    one_carry = Nat.from_u64(layout.radix).shl(layout.spare_limit().bit_width())
    carried = @ladder.from_smallest(one_carry.mul(Nat.from_u64(carries)))
    proof {
      carried.carries_are_all_high(carries)
      @ladder.low_and_high(low, carried.high)
    }

    total.high = carried.high
  }

  highs = @highs_between(start, end)
  for index, high in highs {
    invariant total.value()
      == layout.total_value(@lows[start..end]) + @ladder.all_highs_value(highs[..index])

    total.add_high(high.words, 0)
  }

  total
}

fn Column.highs_between(self, start: Int, end: Int) -> [HighWords] {
  proved require start <= end
  claim @ladder.all_highs_value(result) == @ladder.highs_value(@highs, start, end)
  claim every high in result { @ladder.allows([0] + high.words) }
  claim if end == start + 1 { result.size <= 1 }

  first = @highs.partition_point(high => high.row < start)
  past = @highs.partition_point(high => high.row < end)
  @highs[first..past]
}
