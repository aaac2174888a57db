// Shows that an amount that's filled in, a place or a word at a time, has the right value.
part of mixedunits

// What a change to one word adds to an amount.
spec fn Ladder.gain(self, position: Int, before: u64, after: u64) -> Int {
  @weight(position) * (@layout_at(position).value(after) - @layout_at(position).value(before))
}

proof fn Ladder.value_below_replaced(
  self,
  before: [u64],
  after: [u64],
  position: Int,
  bits: u64,
  count: Int,
) {
  require is_replaced(before, after, position, bits), 0 <= position, 0 <= count
  claim @value_below(after, count)
    == @value_below(before, count)
      + if position < count { @gain(position, word_in(before, position), bits) } else { 0 }

  if count > 0 {
    @value_below_replaced(before, after, position, bits, count - 1)
  }
}

proof fn Ladder.value_replaced(self, before: [u64], after: [u64], position: Int, bits: u64) {
  require is_replaced(before, after, position, bits), 0 <= position
  claim @value(after) == @value(before) + @gain(position, word_in(before, position), bits)

  count = max(max(before.size, after.size), position + 1)
  @value_below_replaced(before, after, position, bits, count)
  @value_is_below(before, count)
}

// What a word's lowest unit is worth. Past the last layout, that's the largest unit.
spec fn Ladder.lowest_unit(self, position: Int) -> Int {
  if position <= 0 { 1 } else { @lowest_unit(position - 1) * @layout_at(position - 1).radix }
}

proof fn Ladder.lowest_unit_is_weight(self, position: Int) {
  require 0 <= position <= @last_layout()
  claim @lowest_unit(position) == @weight(position)
  claim @lowest_unit(position + 1) == @weight(position) * @layout_at(position).radix

  if position > 0 { @lowest_unit_is_weight(position - 1) }
}

proof fn Ladder.making_a_place(self, places: [Int], unit: Int, position: Int, index: Int) {
  spec layout = @layout_at(position)

  require 0 <= position <= @last_layout(), 0 <= index < layout.bases.size
  require unit == @base_index(position, index) + 1, 0 < unit < places.size

  claim @weight(position) * (layout.weight(index) * @worth(places[..unit + 1]))
    == @weight(position) * (layout.weight(index) * places[unit])
      + @weight(position) * (layout.weight(index + 1) * @worth(places[..unit]))

  prove @worth(places[..unit + 1]) == @worth(places[..unit]) * layout.bases[index] + places[unit]
}

proof fn Ladder.making_a_word(self, position: Int, count: Int) {
  spec radix = @layout_at(position).radix

  require 0 <= position <= @last_layout(), count >= 0

  claim @layout_at(position).value(0) == 0
  claim @lowest_unit(position) * count
    == @weight(position) * (count % radix) + @lowest_unit(position + 1) * (count / radix)

  @layout_at(position).zero_is_worth_nothing()
  @lowest_unit_is_weight(position)
}

// What the lowest bit of a limb of the largest place is worth, if the limb starts in this word.
spec fn Ladder.limb_unit(self, position: Int) -> Int {
  layout = @layout_at(@last_layout())
  @weight(position) * if position == @last_layout() { layout.radix } else { 1 << layout.place_bits }
}

// The part of a limb that's shifted out of its word.
spec fn spill(limb: u64, shift: word.PlaceBits) -> u64 {
  if shift > 0 { limb >> (64 - shift) } else { 0 }
}

proof fn splitting_a_limb(bits: u64, limb: u64, shift: word.PlaceBits) {
  require bits >> shift == 0

  spec kept = limb & (u64.max_value() >> shift)
  spec room = (u64.max_value() >> shift) + 1
  claim spill(limb, shift) >> shift == 0 by bits
  claim bits | (limb <<% shift) == bits + (1 << shift) * kept by bits
  claim limb == kept + room * spill(limb, shift)
  claim (1 << shift) * room == 1 << 64
}

proof fn Ladder.placing_a_limb(self, position: Int, bits: u64, limbs: [u64], index: Int) {
  spec shift = @layout_at(@last_layout()).place_bits

  require 0 <= index < limbs.size, position >= @last_layout()
  require @layout_at(position).allows(bits), bits >> shift == 0

  spec after = bits | (limbs[index] <<% shift)
  spec spilled = spill(limbs[index], shift)
  claim @layout_at(position).allows(after) and @layout_at(position + 1).allows(spilled)
  claim spilled >> shift == 0
  claim @limb_unit(position) * big.limbs_value(words_from(limbs, index))
    == @gain(position, bits, after)
      + @gain(position + 1, 0, spilled)
      + @limb_unit(position + 1) * big.limbs_value(words_from(limbs, index + 1))

  layout = @layout_at(position)
  kept = limbs[index] & (u64.max_value() >> shift)
  room = (u64.max_value() >> shift) + 1
  unit = if position == @last_layout() { Int(layout.radix) } else { 1 << shift }
  @layout_is(position)
  splitting_a_limb(bits, limbs[index], shift)
  if position == @last_layout() {
    layout.shifting_into_spare(limbs[index])
    layout.setting_spare(bits, kept)
    layout.value_from_parts(bits)
  } else {
    @binary_word(position, after)
  }

  prove layout.value(after) - layout.value(bits) == unit * kept and layout.capacity() == unit * room
  @binary_word(position + 1, 0)
  @binary_word(position + 1, spilled)
  first_limb(limbs, index)
  prove @limb_unit(position) == @weight(position) * unit
  prove @weight(position + 1) == @weight(position) * (unit * room)
  prove @gain(position, bits, after) == @weight(position) * (unit * kept)
  prove @gain(position + 1, 0, spilled) == @weight(position) * (unit * room) * spilled
}
