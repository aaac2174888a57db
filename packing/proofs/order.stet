// Shows that words are in the same order as their values.
part of word

spec fn below(word: u64, at: Int) -> u64 {
  if 0 <= at <= 63 { word & ((u64(1) << at) - 1) } else { word }
}

proof fn comparing_a_field(x: u64, y: u64, at: Int, width: Width) {
  require 0 <= at, at + width <= 63

  spec (x_field, y_field) = (field(x, at, width), field(y, at, width))
  claim (below(x, at + width) < below(y, at + width))
    == (x_field < y_field or (x_field == y_field and below(x, at) < below(y, at))) by bits
}

proof fn comparing_the_spare(x: u64, y: u64, at: PlaceBits) {
  require x < y
  claim x >> at < y >> at or (x >> at == y >> at and below(x, at) < below(y, at)) by bits
}

proof fn Layout.places_are_in_order(self, x: u64, y: u64, count: Int) {
  require @allows(x), 0 <= count <= @bases.size
  require below(x, count * @masks.width) < below(y, count * @masks.width)
  claim @value_below(x, count) < @value_below(y, count)

  if count > 0 {
    index = count - 1
    comparing_a_field(x, y, index * @masks.width, @masks.width)
    @places_are_below_weight(x, index)
    if @figure(x, index) == @figure(y, index) { @places_are_in_order(x, y, index) }
  }
}

pub proof fn Layout.values_are_in_order(self, x: u64, y: u64) {
  require @allows(x), x < y
  claim @value(x) < @value(y)

  comparing_the_spare(x, y, @place_bits)
  @places_are_below_weight(x, @bases.size)
  if @spare(x) == @spare(y) { @places_are_in_order(x, y, @bases.size) }
}
