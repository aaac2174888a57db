// What a word stands for. The claims are written in these terms.
part of word

// The bits from `at` up.
pub spec fn above(word: u64, at: Int) -> u64 {
  if 0 <= at <= 63 { word >> at } else { 0 }
}

spec fn field(word: u64, at: Int, width: Width) -> u64 { above(word, at) & ((u64(1) << width) - 1) }

spec fn field_number(word: u64, index: Int, width: Width) -> u64 {
  opaque
  field(word, index * width, width)
}

// The product of the first `count` bases.
spec fn product(bases: [Base], count: Int) -> Int {
  claim result >= 1

  if 0 < count <= bases.size { product(bases, count - 1) * bases[count - 1] } else { 1 }
}

// Whether the first `count` fields of these masks are right for their bases.
spec fn has_fields(bias: u64, field_tops: u64, width: Width, bases: [Base], count: Int) -> Bool {
  opaque
  0 <= count <= bases.size and every index in 0..count {
    field_number(bias, index, width) == (1 << width) - bases[index]
      and field_number(field_tops, index, width) == u64(1) << (width - 1)
  }
}

// The spare bits are either a binary number, or padding that's biased with ones.
spec fn has_spare(masks: Masks, place_bits: PlaceBits) -> Bool {
  opaque
  masks.field_tops >> place_bits == 0
    and ((masks.used == u64.max_value() and masks.bias >> place_bits == 0)
      or (masks.used == (u64(1) << place_bits) - 1 and masks.bias | masks.used == u64.max_value()))
}

// How many places there are in the words below this one.
pub spec fn places_before(layouts: [Layout], position: Int) -> Int {
  claim result >= 0

  if not 0 < position <= layouts.size { return 0 }
  places_before(layouts, position - 1) + layouts[position - 1].bases.size
}

// Whether the layouts have these bases in order, and only the last has room for the largest unit.
pub spec fn is_laid_out(layouts: [Layout], bases: [Base]) -> Bool {
  opaque
  layouts.size > 0
    and places_before(layouts, layouts.size) == bases.size
    and layouts[layouts.size - 1].masks.used == u64.max_value()
    and (every position in 0..layouts.size - 1 { layouts[position].is_padded() })
    and (every position in 0..layouts.size {
      has_bases(layouts[position], bases, places_before(layouts, position))
    })
}

pub spec fn has_bases(layout: Layout, bases: [Base], start: Int) -> Bool {
  0 <= start
    and start + layout.bases.size <= bases.size
    and layout.bases == bases[start..start + layout.bases.size]
}

// A word's place, counting from the smallest.
pub spec fn Layout.figure(self, word: u64, index: Int) -> Int {
  claim result >= 0

  field_number(word, index, @masks.width)
}

// The number in a word's spare bits.
pub spec fn Layout.spare(self, word: u64) -> u64 { word >> @place_bits }

// Whether every place is below its base, and any padding is clear.
pub spec fn Layout.allows(self, word: u64) -> Bool {
  opaque
  @spare(word) <= @spare_limit()
    and every index in 0..@bases.size { @figure(word, index) < @bases[index] }
}

// What 1 in this place is worth in the word's lowest unit.
pub spec fn Layout.weight(self, index: Int) -> Int { product(@bases, index) }

// What the first `count` places are worth.
pub spec fn Layout.value_below(self, word: u64, count: Int) -> Int {
  claim result >= 0

  if count <= 0 { return 0 }
  @value_below(word, count - 1) + @weight(count - 1) * @figure(word, count - 1)
}

// What the whole word is worth.
pub spec fn Layout.value(self, word: u64) -> Int {
  opaque

  claim result >= 0

  @value_below(word, @bases.size) + @radix * @spare(word)
}

// What a carry out of the word is worth.
pub spec fn Layout.capacity(self) -> Int {
  opaque

  claim result >= 1

  @radix * (@spare_limit() + 1)
}

pub spec fn Layout.allows_all(self, words: [u64]) -> Bool {
  every word in words { @allows(word) }
}

pub spec fn Layout.total_value(self, words: [u64]) -> Int { words.sum(word => @value(word)) }

// The layout of a word that only holds a binary digit of the largest unit.
pub spec fn binary_layout() -> Layout {
  Layout { bases: [], masks: binary, place_bits: 0, radix: 1 }
}

pub spec fn Layout.is_padded(self) -> Bool { @spare_limit() == 0 and not @bases.is_empty() }
