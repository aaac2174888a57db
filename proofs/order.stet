// Shows that each value has just one set of words, and one set of figures.
part of mixedunits

proof fn Ladder.value_is_below_weight(self, words: [u64], count: Int) {
  require @allows(words), 0 <= count
  claim @value_below(words, count) < @weight(count)

  if count > 0 {
    (layout, bits) = (@layout_at(count - 1), word_in(words, count - 1))
    @value_is_below_weight(words, count - 1)
    layout.value_is_below_capacity(bits)
  }
}

// A difference in one word outweighs any in the words below it.
proof fn Ladder.higher_word_decides(self, words: [u64], others: [u64], position: Int) {
  require @allows(words), 0 <= position

  spec (mine, theirs) = (word_in(words, position), word_in(others, position))
  claim if mine < theirs {
    @value_below(words, position + 1) < @value_below(others, position + 1)
  }

  if mine < theirs {
    layout = @layout_at(position)
    @allows_word(words, position)
    layout.values_are_in_order(mine, theirs)
    @value_is_below_weight(words, position)
  }
}

proof fn Ladder.words_are_unique(self, words: [u64], others: [u64], count: Int) {
  require @allows(words), @allows(others), 0 <= count
  require @value_below(words, count) == @value_below(others, count)
  claim every position in 0..count { word_in(words, position) == word_in(others, position) }

  if count > 0 {
    @higher_word_decides(words, others, count - 1)
    @higher_word_decides(others, words, count - 1)
    @words_are_unique(words, others, count - 1)
  }
}

// Two amounts are equal exactly when they have the same ladder and the same value.
pub proof fn Amount.equals_by_value(self, other: Amount) {
  claim (self == other) == (@ladder.is_same_as(other.ladder) and @value() == other.value())

  if @ladder.is_same_as(other.ladder) and @value() == other.value() {
    count = max(@words().size, other.words().size)
    @ladder.value_is_below(@words(), count)
    @ladder.words_are_unique(@words(), other.words(), count)
  }
}

// Figures that are below their bases are the only ones with their worth.
pub proof fn Ladder.figures_are_unique(self, places: [Int], others: [Int]) {
  require 0 < places.size <= @symbols().size, others.size == places.size
  require @are_below_bases(places[1..]), @are_below_bases(others[1..])
  require @worth(places) == @worth(others)
  claim places == others

  last = places.size - 1
  if last > 0 {
    scaling_keeps_order(@worth(places[..last]), @worth(others[..last]), @definition.bases[last - 1])
    @figures_are_unique(places[..last], others[..last])
    prove places == places[..last] + [places[last]] and others == others[..last] + [others[last]]
  }
}
