// Shows that the figure in a word's field is the one that dividing the amount's value gives.
part of mixedunits

// How many of a place's unit there are, read from that place and all those above it.
spec fn Amount.units_from(self, position: Int, index: Int) -> Int {
  decreases (
    max(@ladder.last_layout() + 1 - position, 0),
    max(@ladder.layout_at(position).bases.size - index, 0),
  )
  claim result >= 0

  layout = @ladder.layout_at(position)
  if position > @ladder.last_layout() { return max(@largest(), 0) }
  if not 0 <= index < layout.bases.size { return @units_from(position + 1, 0) }
  @units_from(position, index + 1) * layout.bases[index]
    + layout.figure(word_in(@words(), position), index)
}

proof fn Amount.units_in_a_word(self, position: Int, index: Int) {
  spec layout = @ladder.layout_at(position)
  spec bits = word_in(@words(), position)

  require 0 <= position <= @ladder.last_layout(), 0 <= index <= layout.bases.size

  claim layout.value_below(bits, index) + layout.weight(index) * @units_from(position, index)
    == @units_from(position, 0)

  if index > 0 { @units_in_a_word(position, index - 1) }
}

proof fn Amount.units_make_the_value(self, position: Int) {
  require 0 <= position <= @ladder.last_layout() + 1
  claim @ladder.joined(@words(), position, @units_from(position, 0)) == @units_from(0, 0)

  if position > 0 {
    layout = @ladder.layout_at(position - 1)
    @units_make_the_value(position - 1)
    @units_in_a_word(position - 1, layout.bases.size)
  }
}

proof fn Amount.dividing_out_a_place(self, unit: Int) {
  require 0 < unit <= @ladder.definition.bases.size

  spec base = @ladder.definition.bases[unit - 1]
  claim @count_of(unit - 1) == @count_of(unit) / base and 0 <= @figure(unit) < base
  claim @count_of(unit) == @count_of(unit - 1) * base + @figure(unit)

  big.division_by_product(@value(), @ladder.unit_worth(unit), base)
}

proof fn Amount.units_are_counts(self, position: Int, index: Int) {
  require 0 <= position <= @ladder.last_layout() + 1
  require 0 <= index <= @ladder.layout_at(position).bases.size
  decreases (position, index)
  claim @units_from(position, index) == @count_of(@ladder.base_index(position, index) + 1)

  if index > 0 {
    layout = @ladder.layout_at(position)
    @units_are_counts(position, index - 1)
    @ladder.base_is(position, index - 1)
    @dividing_out_a_place(@ladder.base_index(position, index - 1) + 1)
    index_splits(
      @units_from(position, index),
      layout.figure(word_in(@words(), position), index - 1),
      layout.bases[index - 1],
    )
  } else if position > 0 {
    @units_are_counts(position - 1, @ladder.layout_at(position - 1).bases.size)
  } else {
    @value_from_largest()
    @units_make_the_value(@ladder.last_layout() + 1)
  }
}

proof fn Amount.figure_is_in_word(self, position: Int, index: Int) {
  spec layout = @ladder.layout_at(position)

  require 0 <= position <= @ladder.last_layout(), 0 <= index < layout.bases.size

  claim @figure(@ladder.base_index(position, index) + 1)
    == layout.figure(word_in(@words(), position), index)

  @units_are_counts(position, index)
  @units_are_counts(position, index + 1)
  @dividing_out_a_place(@ladder.base_index(position, index) + 1)
}

proof fn Amount.largest_is_figure(self) {
  claim @largest() == @figure(0)

  @units_are_counts(@ladder.last_layout() + 1, 0)
}
