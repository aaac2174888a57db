// What an amount stands for. The claims are written in these terms.
part of mixedunits

spec fn Amount.words(self) -> [u64] { [@low] + @high }

spec fn word_in(words: [u64], position: Int) -> u64 { words.get(position) else 0 }

spec fn Ladder.layout_at(self, position: Int) -> Layout {
  opaque
  @definition.layouts.get(position) else word.binary_layout()
}

// The position of the word in which the largest place starts.
spec fn Ladder.last_layout(self) -> Int { @definition.layouts.size - 1 }

// Whether every place in these words is below its base.
spec fn Ladder.allows(self, words: [u64]) -> Bool {
  every position in 0..words.size { @layout_at(position).allows(words[position]) }
}

// Where a word's place comes among the ladder's bases, which start from the largest.
spec fn Ladder.base_index(self, position: Int, index: Int) -> Int {
  @definition.bases.size - 1 - word.places_before(@definition.layouts, position) - index
}
