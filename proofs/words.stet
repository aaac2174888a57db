// Shows how an amount's words are laid out.
part of mixedunits

proof fn Ladder.layout_is(self, position: Int) {
  require 0 <= position

  spec layouts = @definition.layouts
  claim layouts.size > 0
  claim identical(
    @layout_at(position),
    if position < layouts.size { layouts[position] } else { word.binary_layout() },
  )
  claim if position < @last_layout() {
    @layout_at(position).is_padded()
  } else {
    @layout_at(position).masks.used == u64.max_value()
  }

  claim @base_index(0, 0) == @definition.bases.size - 1 and @base_index(layouts.size, 0) == -1
  claim if position < layouts.size {
    @base_index(position + 1, 0) == @base_index(position, layouts[position].bases.size)
  }
}

proof fn Ladder.base_is(self, position: Int, index: Int) {
  require 0 <= position < @definition.layouts.size, 0 <= index < @layout_at(position).bases.size
  claim 0 <= @base_index(position, index) < @definition.bases.size
  claim @layout_at(position).bases[index] == @definition.bases[@base_index(position, index)]
}

proof fn Ladder.binary_word(self, position: Int, bits: u64) {
  require position > @last_layout()
  claim @layout_at(position).allows(bits)
  claim @layout_at(position).value(bits) == bits and @layout_at(position).capacity() == 1 << 64
}

proof fn Ladder.allows_word(self, words: [u64], position: Int) {
  require @allows(words), 0 <= position
  claim @layout_at(position).allows(word_in(words, position))
}

// Words of zero can be added at the end, or taken away.
proof fn Ladder.allows_same(self, words: [u64], others: [u64]) {
  require @allows(words),
    every position in 0..others.size { others[position] == word_in(words, position) }
  claim @allows(others)

  prove every position in 0..others.size { @layout_at(position).allows(others[position]) }
}

spec fn is_replaced(before: [u64], after: [u64], position: Int, bits: u64) -> Bool {
  word_in(after, position) == bits and every other in 0..max(before.size, after.size) {
    other == position or word_in(after, other) == word_in(before, other)
  }
}

proof fn Ladder.allows_replaced(self, before: [u64], after: [u64], position: Int, bits: u64) {
  require @allows(before),
    @layout_at(position).allows(bits),
    is_replaced(before, after, position, bits)
  claim @allows(after)

  prove every other in 0..after.size { @layout_at(other).allows(after[other]) }
}

spec fn is_zero_from(words: [u64], start: Int) -> Bool {
  every position in start..words.size { word_in(words, position) == 0 }
}

proof fn Ladder.allows_high(self, low: u64, high: [u64]) {
  require @allows([low] + high)
  claim @layout_at(0).allows(low) and @allows([0] + high)
}
