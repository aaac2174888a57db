// Shows that a layout's masks are right for its bases.
part of word

proof fn setting_bits(word: u64, value: u64, at: Int, width: Width) {
  require 0 <= at, at + width <= 63, word >> at == 0, value < u64(1) << width
  claim field(word | (value <<% at), at, width) == value by bits
  claim (word | (value <<% at)) >> (at + width) == 0 by bits
  claim (value <<% at) & ((u64(1) << at) - 1) == 0 by bits
  claim value << at == value <<% at
}

proof fn higher_bits_leave_field(word: u64, bits: u64, from: Int, at: Int, width: Width) {
  require 0 <= at, at + width <= from <= 63, bits & ((u64(1) << from) - 1) == 0
  claim field(word | bits, at, width) == field(word, at, width) by bits
}

// Setting bits above the first `count` fields doesn't change those.
proof fn higher_bits_leave_fields(word: u64, bits: u64, count: Int, width: Width) {
  require 0 <= count, 0 <= count * width <= 63, bits & ((u64(1) << (count * width)) - 1) == 0
  claim every index in 0..count {
    field_number(word | bits, index, width) == field_number(word, index, width)
  } by {
    higher_bits_leave_field(word, bits, count * width, index * width, width)
  }
}

// Fills in the field above the last one that's been set.
proof fn setting_field(word: u64, value: u64, index: Int, width: Width) {
  require 0 <= index, 0 <= index * width, index * width + width <= 63
  require above(word, index * width) == 0, value < u64(1) << width

  spec after = word | (value <<% (index * width))
  claim value << (index * width) == value <<% (index * width)
  claim field_number(after, index, width) == value
  claim above(after, (index + 1) * width) == 0
  claim every lower in 0..index {
    field_number(after, lower, width) == field_number(word, lower, width)
  }

  setting_bits(word, value, index * width, width)
  higher_bits_leave_fields(word, value <<% (index * width), index, width)
}

proof fn top_bit(at: Int, width: Width) {
  require 0 <= at, at + width <= 63
  claim (u64(1) << (width - 1)) <<% at == u64(1) << (at + width - 1) by bits
  claim u64(1) << (width - 1) < u64(1) << width by bits
}

// Whether these are padded words, which hold the first `count` bases in order.
spec fn is_started(layouts: [Layout], bases: [Base], count: Int) -> Bool {
  opaque
  places_before(layouts, layouts.size) == count
    and (every position in 0..layouts.size { layouts[position].is_padded() })
    and (every position in 0..layouts.size {
      has_bases(layouts[position], bases, places_before(layouts, position))
    })
}
