// What an amount stands for. The claims are written in these terms.
part of mixedunits

// What these figures, from the largest unit's down, come to in the smallest unit. So £3 4s 6d is
// (3 * 20 + 4) * 12 + 6.
pub spec fn Ladder.worth(self, places: [Int]) -> Int {
  if places.size <= 1 { return places.first() else 0 }
  last = places.size - 1
  @worth(places[..last]) * (@definition.bases.get(last - 1) else 1) + places[last]
}

// Whether each of these figures, which start from the second unit's, is in range for its base.
pub spec fn Ladder.are_below_bases(self, places: [Int]) -> Bool {
  places.size <= @definition.bases.size
    and every index, figure in places { 0 <= figure < @definition.bases[index] }
}

// What one of this unit is worth in the smallest. The largest unit is number 0.
pub spec fn Ladder.unit_worth(self, unit: Int) -> Int {
  decreases @definition.bases.size - unit
  claim result >= 1

  if @definition.bases.get(unit) is some(base) { base * @unit_worth(unit + 1) } else { 1 }
}

// The amount as a count of its smallest unit. It's defined from the words, and `smaller_places`
// claims that it's what the amount's figures are worth.
pub spec fn Amount.value(self) -> Int {
  claim result >= 0

  @ladder.value(@words())
}

// How many whole ones of this unit the amount comes to.
pub spec fn Amount.count_of(self, unit: Int) -> Int {
  opaque

  claim result >= 0

  @value() / @ladder.unit_worth(unit)
}

// The figure that's written under this unit.
pub spec fn Amount.figure(self, unit: Int) -> Int {
  if @ladder.definition.bases.get(unit - 1) is some(base) {
    @count_of(unit) % base
  } else {
    @count_of(unit)
  }
}

// How many of the largest unit there are.
pub spec fn Amount.largest(self) -> Int {
  opaque
  last = @ladder.last_layout()
  big.limbs_value(words_from(@words(), last)) / big.power(2, @ladder.layout_at(last).place_bits)
}

spec fn Amount.words(self) -> [u64] { [@low] + @high }

spec fn word_in(words: [u64], position: Int) -> u64 { words.get(position) else 0 }

spec fn words_from(words: [u64], start: Int) -> [u64] {
  if 0 <= start <= words.size { words[start..] } else { [] }
}

spec fn Ladder.layout_at(self, position: Int) -> Layout {
  opaque
  @definition.layouts.get(position) else word.binary_layout()
}

// The position of the word in which the largest place starts.
spec fn Ladder.last_layout(self) -> Int { @definition.layouts.size - 1 }

// Whether every place in these words is below its base.
spec fn Ladder.allows(self, words: [u64]) -> Bool {
  every position in 0..words.size { @layout_at(position).allows(words[position]) }
}

// Where a word's place comes among the ladder's bases, which start from the largest.
spec fn Ladder.base_index(self, position: Int, index: Int) -> Int {
  @definition.bases.size - 1 - word.places_before(@definition.layouts, position) - index
}

// What 1 in this word is worth.
spec fn Ladder.weight(self, position: Int) -> Int {
  claim result >= 1

  if position <= 0 { 1 } else { @weight(position - 1) * @layout_at(position - 1).capacity() }
}

// What the first `count` words are worth.
spec fn Ladder.value_below(self, words: [u64], count: Int) -> Int {
  claim result >= 0

  if count <= 0 { return 0 }
  @value_below(words, count - 1)
    + @weight(count - 1) * @layout_at(count - 1).value(word_in(words, count - 1))
}

spec fn Ladder.value(self, words: [u64]) -> Int {
  opaque

  claim result >= 0

  @value_below(words, words.size)
}
