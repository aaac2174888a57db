part of mixedunits

// A long list of amounts on one ladder, such as a ledger's. A row of one word takes eight bytes,
// and its ladder is checked just once, so a Column is much smaller and quicker to total than a
// List.
pub type Column {
  pub readonly ladder: Ladder,

  // Each row's low word.
  lows: List<u64>,

  // The rest of each row that has more than one word, in the order of the rows.
  highs: List<HighWords>,
}
  claim @ladder.layout_at(0).allows_all(@lows)
  claim every high in @highs { @ladder.allows([0] + high.words) }

type HighWords { row: Size, words: List<u64> }

pub fn Column.new(ladder: Ladder) -> Column { Column { ladder, lows: [], highs: [] } }

pub fn Column.size(self) -> Size { @lows.size }

// Adds a row at the bottom.
pub fn Column.push(edit self, amount: Amount) fails Refusal {
  claim succeeds == (old @ladder).is_same_as(amount.ladder)
  claim if fails { identical(self, old self) }

  @ladder.check_same(amount.ladder)
  proof @ladder.allows_high(amount.low, amount.high)
  if not amount.high.is_empty() {
    @highs.push(HighWords { row: @lows.size, words: amount.high })
  }

  @lows.push(amount.low)
}

// Returns a row, counting from 0.
pub fn Column.get(self, row: Int) -> Amount? {
  low = try @lows.get(row)
  high = @highs_between(row, row + 1).first()?.words else []
  proof {
    @ladder.layout_at(0).zero_is_worth_nothing()
    @ladder.allows_joined(low, high)
  }

  Amount { ladder: @ladder, low, high }
}

pub fn Column.total(self) -> Amount { @subtotal(0, @size()) }

// Returns the sum of the rows from `start` up to but not including `end`, such as those of one
// page.
pub fn Column.subtotal(self, start: Int, end: Int) -> Amount {
  require 0 <= start <= end <= @size()

  proof @ladder.layout_is(0)
  layout = @ladder.definition.layouts[0]
  (low, carries) = layout.total(@lows[start..end])
  var total = Amount { ladder: @ladder, low, high: [] }
  if carries > 0 {
    // A carry is worth a whole low word, so the amount that these make has no low word of its own.
    one_carry = Nat.from_u64(layout.radix).shl(layout.spare_limit().bit_width())
    carried = @ladder.from_smallest(one_carry.mul(Nat.from_u64(carries)))
    proof {
      @ladder.allows_high(carried.low, carried.high)
      @ladder.allows_joined(low, carried.high)
    }

    total.high = carried.high
  }

  for high in @highs_between(start, end) {
    invariant identical(total.ladder, @ladder)

    total.add_high(high.words, 0)
  }

  total
}

fn Column.highs_between(self, start: Int, end: Int) -> [HighWords] {
  @highs[
    @highs.partition_point(high => high.row < start)..@highs.partition_point(high => high.row < end)
  ]
}
