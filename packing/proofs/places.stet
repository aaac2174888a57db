// Shows what a word's places are worth.
part of word

// Whether nothing has been set from this place up.
pub spec fn Layout.is_clear_from(self, word: u64, index: Int) -> Bool {
  above(word, index * @masks.width) == 0
}

pub proof fn Layout.value_from_parts(self, word: u64) {
  claim @value(word) == @value_below(word, @bases.size) + @radix * @spare(word)
  claim @capacity() == @radix * (@spare_limit() + 1) and @radix == @weight(@bases.size)
  claim if @allows(word) { @spare(word) <= @spare_limit() }
}

proof fn Layout.field_is_right(self, index: Int) {
  require 0 <= index < @bases.size

  spec (at, width) = (index * @masks.width, @masks.width)
  claim 0 <= at and at + width == (index + 1) * width and at + width <= @place_bits
  claim field(@masks.bias, at, width) == (1 << width) - @bases[index]
  claim field(@masks.field_tops, at, width) == u64(1) << (width - 1)

  unfold has_fields(@masks.bias, @masks.field_tops, width, @bases, @bases.size)
}

proof fn Layout.figure_is_field(self, word: u64, index: Int) {
  claim @figure(word, index) == field(word, index * @masks.width, @masks.width)
}

proof fn Layout.same_figures(self, a: u64, b: u64, count: Int) {
  require 0 <= count, every index in 0..count { @figure(a, index) == @figure(b, index) }
  claim @value_below(a, count) == @value_below(b, count)

  if count > 0 { @same_figures(a, b, count - 1) }
}

pub proof fn Layout.places_are_below_weight(self, word: u64, count: Int) {
  require @allows(word), 0 <= count <= @bases.size
  claim @value_below(word, count) < @weight(count)

  if count > 0 { @places_are_below_weight(word, count - 1) }
}

pub proof fn Layout.value_is_below_capacity(self, word: u64) {
  require @allows(word)
  claim @value(word) < @capacity()

  @places_are_below_weight(word, @bases.size)
}

pub proof fn Layout.zero_is_worth_nothing(self) {
  claim @allows(0) and @value(0) == 0

  prove every index in 0..@bases.size { @figure(0, index) == 0 }
}

proof fn Layout.clear_places(self, word: u64, from: Int, count: Int) {
  require 0 <= from <= count <= @bases.size, @is_clear_from(word, from)
  claim @value_below(word, count) == @value_below(word, from) and @is_clear_from(word, count)
  claim every index in from..count { @figure(word, index) == 0 }

  if from < count { @clear_places(word, from, count - 1) }
}

// Fills in the place above the last one that's been set.
pub proof fn Layout.setting_place(self, word: u64, value: Int, index: Int) {
  require 0 <= index < @bases.size, 0 <= value < @bases[index]
  require @allows(word), @is_clear_from(word, index)

  spec after = word | (u64(value) <<% (index * @masks.width))
  claim u64(value) << (index * @masks.width) == u64(value) <<% (index * @masks.width)
  claim @allows(after) and @is_clear_from(after, index + 1)
  claim @value(after) == @value(word) + @weight(index) * value

  setting_field(word, u64(value), index, @masks.width)
  @clear_places(word, index, @bases.size)
  @clear_places(after, index + 1, @bases.size)
  @same_figures(word, after, index)
}

proof fn spare_bits(word: u64, value: u64, at: PlaceBits) {
  require word >> at == 0, value <= u64.max_value() >> at
  claim (word | (value <<% at)) >> at == value by bits
  claim (value <<% at) & ((u64(1) << at) - 1) == 0 by bits
}

// Fills in the spare bits.
pub proof fn Layout.setting_spare(self, word: u64, value: u64) {
  require @allows(word), @spare(word) == 0, value <= @spare_limit()

  spec after = word | (value <<% @place_bits)
  claim @allows(after) and @value(after) == @value(word) + @radix * value

  spare_bits(word, value, @place_bits)
  higher_bits_leave_fields(word, value <<% @place_bits, @bases.size, @masks.width)
  @same_figures(word, after, @bases.size)
}

proof fn masking_leaves_field(word: u64, from: Int, at: Int, width: Width) {
  require 0 <= at, at + width <= from <= 63
  claim field(word & ((u64(1) << from) - 1), at, width) == field(word, at, width) by bits
}

proof fn Layout.dropping_spare(self, word: u64) {
  spec after = word & ((u64(1) << @place_bits) - 1)
  claim @value(after) == @value_below(word, @bases.size)

  prove every index in 0..@bases.size { @figure(after, index) == @figure(word, index) } by {
    masking_leaves_field(word, @place_bits, index * @masks.width, @masks.width)
  }
}

// In a word that has the largest unit, the spare bits can hold whatever is shifted into them.
pub proof fn Layout.shifting_into_spare(self, limb: u64) {
  require @masks.used == u64.max_value()
  claim limb <<% @place_bits == (limb & @spare_limit()) <<% @place_bits by bits
  claim limb & @spare_limit() <= @spare_limit() by bits
}

proof fn splitting_off_a_field(word: u64, at: Int, width: Width) {
  require 0 <= at, at + width <= 63
  claim word >> at == (word >> (at + width)) * (1 << width) + field(word, at, width)
}

// No base is above 2^width, so the places from any one up are worth no more than their bits.
proof fn Layout.worth_fits(self, word: u64, index: Int, higher: Int) {
  require 0 <= index < @bases.size, 0 <= higher <= above(word, (index + 1) * @masks.width)
  claim 0 <= higher * @bases[index]
  claim higher * @bases[index] + @figure(word, index) <= above(word, index * @masks.width)

  @field_is_right(index)
  splitting_off_a_field(word, index * @masks.width, @masks.width)
}
