// Shows that a column's two lists hold its rows.
part of mixedunits

// What the high words of the rows from `start` up to `end` are worth.
spec fn Ladder.highs_value(self, highs: [HighWords], start: Int, end: Int) -> Int {
  last = highs.last() else return 0
  @highs_value(highs[..highs.size - 1], start, end)
    + if start <= last.row < end { @high_value(last.words) } else { 0 }
}

spec fn Ladder.all_highs_value(self, highs: [HighWords]) -> Int {
  highs.sum(high => @high_value(high.words))
}

proof fn Ladder.highs_split(self, highs: [HighWords], start: Int, middle: Int, end: Int) {
  require start <= middle <= end
  claim @highs_value(highs, start, end)
    == @highs_value(highs, start, middle) + @highs_value(highs, middle, end)

  if not highs.is_empty() { @highs_split(highs[..highs.size - 1], start, middle, end) }
}

// If just the items from `first` up to `past` are in these rows, they're all that counts.
proof fn Ladder.highs_in_rows(
  self,
  highs: [HighWords],
  start: Int,
  end: Int,
  first: Int,
  past: Int,
) {
  require 0 <= first <= past <= highs.size
  require every index, high in highs { (start <= high.row < end) == (first <= index < past) }
  claim @highs_value(highs, start, end) == @all_highs_value(highs[first..past])

  if not highs.is_empty() {
    last = highs.size - 1
    @highs_in_rows(highs[..last], start, end, min(first, last), min(past, last))
  }
}

proof fn Column.rows_add_up(self, start: Int, end: Int) {
  require 0 <= start <= end <= @lows.size
  claim @value_between(start, end)
    == @ladder.layout_at(0).total_value(@lows[start..end]) + @ladder.highs_value(@highs, start, end)

  if start < end {
    @rows_add_up(start, end - 1)
    @ladder.highs_split(@highs, start, end - 1, end)
  }
}

// Every word after the low one is worth a whole number of carries out of it.
proof fn Ladder.high_words_are_carries(self, high: [u64], count: Int) {
  require count >= 1

  spec carry = @layout_at(0).capacity()
  claim @weight(count) % carry == 0 and @value_below([0] + high, count) % carry == 0

  @low_and_high(0, high)
  if count > 1 { @high_words_are_carries(high, count - 1) }
}

proof fn Amount.carries_are_all_high(self, carries: Int) {
  spec layout = @ladder.layout_at(0)

  require @value() == layout.capacity() * carries

  claim @ladder.high_value(@high) == @value()

  @ladder.low_and_high(@low, @high)
  layout.value_is_below_capacity(@low)
  @ladder.high_words_are_carries(@high, @high.size + 1)
}

proof fn Ladder.one_carry(self) {
  spec layout = @layout_at(0)
  claim layout.radix * big.power(2, layout.spare_limit().bit_width()) == layout.capacity()

  @layout_is(0)
  width = layout.spare_limit().bit_width()

  prove 1 << width == layout.spare_limit() + 1
  big.power_of_two_is_shift(width)
}
