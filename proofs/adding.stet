// Shows that carrying from word to word loses nothing.
part of mixedunits

proof fn Ladder.zeros_change_nothing(self, low: u64, short: [u64], long: [u64]) {
  require short.is_prefix_of(long), is_zero_from(long, short.size)
  claim @allows([low] + short) == @allows([low] + long)
  claim @value([low] + short) == @value([low] + long)

  prove every position in 0..long.size + 1 {
    word_in([low] + short, position) == word_in([low] + long, position)
  }

  if @allows([low] + short) { @allows_same([low] + short, [low] + long) }
  @value_is_below([low] + short, long.size + 1)
}

// What the words after the low one are worth.
spec fn Ladder.high_value(self, high: [u64]) -> Int { @value([0] + high) }

proof fn Ladder.low_and_high(self, low: u64, high: [u64]) {
  claim @value([low] + high) == @layout_at(0).value(low) + @high_value(high)
  claim @high_value([]) == 0 and @value_below([0] + high, 1) == 0
  claim @value_below([low] + high, 1) == @layout_at(0).value(low)
  claim @weight(1) == @layout_at(0).capacity()

  @layout_at(0).zero_is_worth_nothing()
  @value_replaced([0] + high, [low] + high, 0, low)
}

proof fn Ladder.storing_a_word(self, low: u64, high: [u64], index: Int, bits: u64) {
  require 0 <= index < high.size, @allows([low] + high), @layout_at(index + 1).allows(bits)

  spec after = [low] + high.with_item_at(index, bits)
  claim @allows(after)
  claim @value(after) == @value([low] + high) + @gain(index + 1, high[index], bits)

  @value_replaced([low] + high, after, index + 1, bits)
}

proof fn Ladder.adding_a_word(self, low: u64, high: [u64], others: [u64], index: Int, carry: u64) {
  require 0 <= index < high.size, @allows([low] + high), @allows(others), carry <= 1

  spec layout = @layout_at(index + 1)
  spec other = word_in(others, index + 1)
  spec sum = layout.masks.add(high[index], other, carry).0
  spec carry_out = layout.masks.add(high[index], other, carry).1
  spec after = [low] + high.with_item_at(index, sum)
  claim @allows(after) and carry_out <= 1
  claim @value(after) + @weight(index + 2) * carry_out - @value_below(others, index + 2)
    == @value([low] + high) + @weight(index + 1) * carry - @value_below(others, index + 1)
  claim if high[index] == 0 and other == 0 { carry_out == 0 }

  @allows_word([low] + high, index + 1)
  layout.sum_is_exact(high[index], other, carry)
  @storing_a_word(low, high, index, sum)
  @has_room_for_a_carry(index + 1)
  layout.zero_is_worth_nothing()
}

proof fn Ladder.has_room_for_a_carry(self, position: Int) {
  require position >= 0
  claim @layout_at(position).capacity() >= 2
}

proof fn Ladder.subtracting_a_word(
  self,
  low: u64,
  high: [u64],
  others: [u64],
  index: Int,
  borrow: u64,
) {
  require 0 <= index < high.size, @allows([low] + high), @allows(others), borrow <= 1

  spec layout = @layout_at(index + 1)
  spec other = word_in(others, index + 1)
  spec difference = layout.masks.subtract(high[index], other, borrow).0
  spec borrow_out = layout.masks.subtract(high[index], other, borrow).1
  spec after = [low] + high.with_item_at(index, difference)
  claim @allows(after) and borrow_out <= 1
  claim @value(after) - @weight(index + 2) * borrow_out + @value_below(others, index + 2)
    == @value([low] + high) - @weight(index + 1) * borrow + @value_below(others, index + 1)

  @allows_word([low] + high, index + 1)
  layout.difference_is_exact(high[index], other, borrow)
  @storing_a_word(low, high, index, difference)
}

// The words from `start` up are either worth nothing, or at least 1 in the lowest of them.
proof fn Ladder.higher_words_outweigh(self, words: [u64], start: Int, end: Int) {
  require 0 <= start <= end
  claim @weight(end) >= @weight(start)
  claim @value_below(words, end) == @value_below(words, start)
    or @value_below(words, end) >= @weight(start)

  if start < end { @higher_words_outweigh(words, start, end - 1) }
}

proof fn Ladder.smaller_is_no_longer(self, words: [u64], others: [u64]) {
  require @allows(words)
  claim @value(words) < @weight(words.size)
  claim if @value(others) <= @value(words) { @value_below(others, words.size) == @value(others) }

  @value_is_below(words, words.size)
  @value_is_below_weight(words, words.size)
  @higher_words_outweigh(others, words.size, max(words.size, others.size))
}
