// Shows that an amount's value is what its places are worth.
part of mixedunits

// What the places in the first `count` words are worth, with `higher` of the unit above them.
spec fn Ladder.joined(self, words: [u64], count: Int, higher: Int) -> Int {
  if count <= 0 { return higher }
  layout = @layout_at(count - 1)
  @joined(
    words,
    count - 1,
    layout.value_below(word_in(words, count - 1), layout.bases.size) + layout.radix * higher,
  )
}

// The words past the end add nothing.
proof fn Ladder.value_is_below(self, words: [u64], count: Int) {
  require count >= words.size
  claim @value_below(words, count) == @value(words)

  if count > words.size {
    @value_is_below(words, count - 1)
    @layout_at(count - 1).zero_is_worth_nothing()
  }
}

proof fn Ladder.one_word(self, low: u64) { claim @value([low]) == @layout_at(0).value(low) }

proof fn Ladder.joined_is_linear(self, words: [u64], count: Int, higher: Int) {
  require @allows(words), 0 <= count <= @last_layout()
  claim @joined(words, count, higher) == @value_below(words, count) + @weight(count) * higher

  if count > 0 {
    (layout, bits) = (@layout_at(count - 1), word_in(words, count - 1))
    @layout_is(count - 1)
    @allows_word(words, count - 1)
    @joined_is_linear(words, count - 1, layout.value(bits) + layout.capacity() * higher)
  }
}

proof fn first_limb(words: [u64], position: Int) {
  require 0 <= position
  claim big.limbs_value(words_from(words, position))
    == word_in(words, position) + (1 << 64) * big.limbs_value(words_from(words, position + 1))
}

// The words after the last layout are a binary number.
proof fn Ladder.binary_words(self, words: [u64], position: Int) {
  require position > @last_layout(), position >= 0
  decreases max(words.size - position, 0)
  claim @value(words)
    == @value_below(words, position)
      + @weight(position) * big.limbs_value(words_from(words, position))

  if position >= words.size {
    @value_is_below(words, position)
  } else {
    @binary_words(words, position + 1)
    @binary_word(position, words[position])
  }
}

proof fn shifting_limbs(low: u64, higher: Int, shift: word.PlaceBits) {
  require higher >= 0
  claim (low + (1 << 64) * higher) / big.power(2, shift)
    == (low >> shift) + ((u64.max_value() >> shift) + 1) * higher

  big.power_of_two_is_shift(shift)
  (unit, room) = (1 << shift, (u64.max_value() >> shift) + 1)
  prove room * unit == 1 << 64
}

proof fn Amount.value_from_largest(self) {
  claim @largest() >= 0
  claim @value() == @ladder.joined(@words(), @ladder.last_layout() + 1, @largest())

  last = @ladder.last_layout()
  (layout, bits) = (@ladder.layout_at(last), word_in(@words(), last))
  higher = big.limbs_value(words_from(@words(), last + 1))
  @ladder.layout_is(0)
  first_limb(@words(), last)
  shifting_limbs(bits, higher, layout.place_bits)
  prove @largest() == layout.spare(bits) + (layout.spare_limit() + 1) * higher

  layout.value_from_parts(bits)
  @ladder.binary_words(@words(), last + 1)
  @ladder.joined_is_linear(@words(), last, layout.value(bits) + layout.capacity() * higher)
}

proof fn Amount.reading_a_place(self, places: [Int], position: Int, index: Int) {
  spec layout = @ladder.layout_at(position)
  spec bits = word_in(@words(), position)
  spec more = places + [layout.figure(bits, index)]

  require 0 <= position <= @ladder.last_layout(), 0 <= index < layout.bases.size
  require places.size == @ladder.base_index(position, index), @ladder.are_below_bases(places)

  claim @ladder.are_below_bases(more)
  claim layout.value_below(bits, index) + layout.weight(index) * @ladder.worth([@largest()] + more)
    == layout.value_below(bits, index + 1)
      + layout.weight(index + 1) * @ladder.worth([@largest()] + places)

  @ladder.base_is(position, index)
}
