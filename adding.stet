part of mixedunits

// Returns the sum of two amounts on the same ladder.
pub fn Amount.plus(self, other: Amount) -> Amount fails Refusal {
  claim succeeds == @ladder.is_same_as(other.ladder)
  claim if succeeds {
    identical(result.ladder, @ladder) and result.value() == @value() + other.value()
  }

  var sum = self
  sum.add(other)
  sum
}

// Adds in place, which is quicker for a running total.
pub fn Amount.add(edit self, other: Amount) fails Refusal {
  claim succeeds == (old @ladder).is_same_as(other.ladder)
  claim if fails { identical(self, old self) }
  claim if succeeds {
    identical(@ladder, old @ladder) and @value() == (old self).value() + other.value()
  }

  @ladder.check_amount(other)
  proof {
    @ladder.allows_high(@low, @high)
    @ladder.low_and_high(@low, @high)
    @ladder.low_and_high(other.low, other.high)
    @ladder.layout_at(0).sum_is_exact(@low, other.low, 0)
  }

  (low, carry) = @ladder.masks_at(0).add(@low, other.low, 0)
  proof @ladder.low_and_high(low, @high)
  @low = low
  if carry != 0 or not other.high.is_empty() { @add_high(other.high, carry) }
}

fn Amount.add_high(edit self, others: [u64], carry_in: u64) {
  spec added = (old @ladder).high_value(others) + (old @ladder).weight(1) * carry_in
  proved require @ladder.allows([0] + others), carry_in <= 1
  claim identical(@ladder, old @ladder) and @value() == (old self).value() + added

  var high = replace(edit @high, []), carry = carry_in
  high.grow_to(max(high.size, others.size) + 1, 0)
  spec size = high.size
  proof {
    @ladder.zeros_change_nothing(@low, old @high, high)
    @ladder.low_and_high(0, others)
    @ladder.value_is_below([0] + others, size + 1)
  }

  for index, edit sum in high {
    invariant if index < size { high[size - 1] == 0 } else { carry == 0 }
    invariant @ladder.value([@low] + high) + @ladder.weight(index + 1) * carry
      == (old self).value()
        + @ladder.value_below([0] + others, index + 1)
        + @ladder.weight(1) * carry_in

    proof @ladder.adding_a_word(@low, high, [0] + others, index, carry)
    (sum, carry) = @ladder.masks_at(index + 1).add(sum, others.get(index) else 0, carry)
  }

  spec sums = high
  @high = without_leading_zeros(high)
  proof @ladder.zeros_change_nothing(@low, @high, sums)
}

// Returns the sum of any number of amounts, which all have to be on this ladder.
pub fn Ladder.total(self, amounts: [Amount]) -> Amount fails Refusal {
  claim succeeds == amounts.all(amount => @is_same_as(amount.ladder))
  claim if succeeds {
    identical(result.ladder, self) and result.value() == amounts.sum(amount => amount.value())
  }

  var total = @zero()
  for amount in amounts { total.add(amount) }
  total
}

// Returns the difference of two amounts on the same ladder. It's refused if `other` is larger.
pub fn Amount.minus(self, other: Amount) -> Amount fails Refusal {
  claim succeeds == (@ladder.is_same_as(other.ladder) and @value() >= other.value())
  claim if succeeds {
    identical(result.ladder, @ladder) and result.value() == @value() - other.value()
  }

  if @compare(other) < 0 { fail :negative }
  proof {
    @ladder.low_and_high(@low, @high)
    @ladder.low_and_high(other.low, other.high)
    @ladder.layout_at(0).difference_is_exact(@low, other.low, 0)
  }

  var (low, borrow) = @ladder.masks_at(0).subtract(@low, other.low, 0)
  proof @ladder.low_and_high(low, @high)
  var high = copy @high
  for index, edit difference in high {
    invariant @ladder.allows([low] + high) and borrow <= 1
    invariant @ladder.value([low] + high) - @ladder.weight(index + 1) * borrow
      == @value() - @ladder.value_below(other.words(), index + 1)

    proof @ladder.subtracting_a_word(low, high, other.words(), index, borrow)
    masks = @ladder.masks_at(index + 1)
    (difference, borrow) = masks.subtract(difference, other.word_at(index + 1), borrow)
  }

  spec differences = high
  high = without_leading_zeros(high)
  proof {
    @ladder.smaller_is_no_longer(@words(), other.words())
    @ladder.smaller_is_no_longer([low] + differences, [])
    @ladder.zeros_change_nothing(low, high, differences)
  }

  Amount { ladder: @ladder, low, high }
}

// Returns -1, 0 or 1 as this amount is less than, equal to or more than another on the same ladder.
pub fn Amount.compare(self, other: Amount) -> Int fails Refusal {
  claim succeeds == @ladder.is_same_as(other.ladder)
  claim if succeeds {
    result == if @value() < other.value() { -1 } else if @value() > other.value() { 1 } else { 0 }
  }

  @ladder.check_amount(other)

  proof {
    count = max(@words().size, other.words().size)
    @ladder.value_is_below(@words(), count)
  }

  // Larger units have higher bits, so the words are in the same order as the amounts.
  for position in reverse 0..max(@word_count(), other.word_count()) {
    invariant @value() - other.value()
      == @ladder.value_below(@words(), position) - @ladder.value_below(other.words(), position)

    proof {
      @ladder.higher_word_decides(@words(), other.words(), position)
      @ladder.higher_word_decides(other.words(), @words(), position)
    }

    (mine, theirs) = (@word_at(position), other.word_at(position))
    if mine != theirs {
      return if mine < theirs { -1 } else { 1 }
    }
  }

  0
}

fn without_leading_zeros(take words: List<u64>) -> List<u64> {
  claim result.is_prefix_of(old words) and is_zero_from(old words, result.size)
  claim result.is_empty() or result[result.size - 1] != 0

  while words.last() is some(0) { _ = words.pop() }
  words
}
