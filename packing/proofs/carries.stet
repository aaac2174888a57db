// Shows that the biased addition and subtraction are exact, in every layout.
//
// First come facts about the bits of any one field. Those are followed up the word to give each
// place's column sum, and the columns add up to the word's value.
part of word

// Given two words and their sum or difference, returns what was carried or borrowed at this bit.
spec fn carry_at(a: u64, b: u64, result: u64, at: Int) -> u64 { above(a ^ b ^ result, at) & 1 }

proof fn adding_a_field(a: u64, b: u64, carry: u64, sum: u64, at: Int, width: Width) {
  require 0 <= at, at + width <= 63, carry <= 1, sum == a +% b +% carry
  claim field(sum, at, width) + (if carry_at(a, b, sum, at + width) == 1 { 1 << width } else { 0 })
    == field(a, at, width) + field(b, at, width) + carry_at(a, b, sum, at) by bits
}

proof fn adding_the_spare(a: u64, b: u64, carry: u64, sum: u64, at: PlaceBits) {
  require carry <= 1, sum == a +% b +% carry

  spec out = ((a & b) | ((a | b) & ~sum)) >> 63
  claim carry_at(a, b, sum, 0) == carry by bits
  claim (sum >> at) + (if out == 1 { (u64.max_value() >> at) + 1 } else { 0 })
    == (a >> at) + (b >> at) + carry_at(a, b, sum, at) by bits
}

proof fn marking_carries(a: u64, b: u64, carry: u64, sum: u64, at: Int) {
  require 1 <= at <= 63, carry <= 1, sum == a +% b +% carry
  claim above(~((a & b) | ((a | b) & ~sum)), at - 1) & 1 == 1 - carry_at(a, b, sum, at) by bits
  claim above((~sum & b) | ((~sum | b) & a), at - 1) & 1 == carry_at(a, b, sum, at) by bits
}

// The bits of the fields whose highest bits are in `tops`.
spec fn whole_fields(tops: u64, width: Width) -> u64 { (tops <<% 1) -% (tops >> (width - 1)) }

// In working those out, a field borrows exactly when it's marked.
spec fn borrows_if_marked(tops: u64, width: Width, at: Int) -> Bool {
  carry_at(whole_fields(tops, width), tops >> (width - 1), tops <<% 1, at)
    == above(tops <<% 1, at) & 1
}

// Whether the next field's highest bit, if there is one, is no nearer than a field's width.
spec fn is_spaced(field_tops: u64, width: Width, at: Int) -> Bool {
  above(field_tops, at) & ((u64(1) << (width - 1)) - 1) == 0
}

proof fn spacing(field_tops: u64, width: Width, at: Int) {
  require 0 <= at <= 63,
    field_tops >> at == 0 or field(field_tops, at, width) == u64(1) << (width - 1)
  claim is_spaced(field_tops, width, at) by bits
}

proof fn masking_tops(marks: u64, field_tops: u64, width: Width, at: Int) {
  require 0 <= at, at + width <= 63, field(field_tops, at, width) == u64(1) << (width - 1)
  require is_spaced(field_tops, width, at + width)

  spec tops = marks & field_tops
  claim field(tops, at, width) == 0 or field(tops, at, width) == u64(1) << (width - 1) by bits
  claim is_spaced(tops, width, at + width) by bits
  claim above(tops, at + width - 1) & 1 == above(marks, at + width - 1) & 1 by bits
}

proof fn shifting_a_mark(tops: u64, width: Width, at: Int) {
  require 0 <= at, at + width <= 63, is_spaced(tops, width, at + width)
  require field(tops, at, width) == 0 or field(tops, at, width) == u64(1) << (width - 1)

  spec mark = above(tops, at + width - 1) & 1
  claim field(tops >> (width - 1), at, width) == mark by bits
  claim field(tops <<% 1, at, width) == above(tops <<% 1, at) & 1 by bits
  claim above(tops <<% 1, at + width) & 1 == mark by bits
}

proof fn masking_a_field(word: u64, mask: u64, width: Width, at: Int) {
  require 0 <= at, at + width <= 63
  claim if field(mask, at, width) == 0 { field(word & mask, at, width) == 0 } by bits
  claim if field(mask, at, width) == (u64(1) << width) - 1 {
    field(word & mask, at, width) == field(word, at, width)
  } by bits

  claim field(mask, at, width) < u64(1) << width
}

proof fn widening_a_mark(marks: u64, field_tops: u64, bias: u64, width: Width, at: Int) {
  require 0 <= at, at + width <= 63, field(field_tops, at, width) == u64(1) << (width - 1)
  require is_spaced(field_tops, width, at + width), borrows_if_marked(marks & field_tops, width, at)

  spec tops = marks & field_tops
  claim borrows_if_marked(tops, width, at + width)
  claim field(bias & whole_fields(tops, width), at, width)
    == if above(marks, at + width - 1) & 1 == 1 { field(bias, at, width) } else { 0 }

  masking_tops(marks, field_tops, width, at)
  shifting_a_mark(tops, width, at)
  adding_a_field(whole_fields(tops, width), tops >> (width - 1), 0, tops <<% 1, at, width)
  masking_a_field(bias, whole_fields(tops, width), width, at)
}

proof fn widening_ends(marks: u64, field_tops: u64, bias: u64, width: Width, at: PlaceBits) {
  require field_tops >> at == 0, borrows_if_marked(marks & field_tops, width, at)
  claim (bias & whole_fields(marks & field_tops, width)) >> at == 0 by bits
}

// What was carried into this place, or into the spare bits if it's past the last.
spec fn Layout.carry(self, a: u64, b: u64, sum: u64, index: Int) -> Int {
  opaque

  claim 0 <= result <= 1

  carry_at(a, b, sum, index * @masks.width)
}

// What a carry out of a field is worth in that field.
spec fn Layout.overflow(self, carry: Int) -> Int {
  if carry == 1 { 1 << @masks.width } else { 0 }
}

spec fn Layout.is_marked(self, marks: u64, index: Int) -> Bool {
  opaque
  above(marks, index * @masks.width + @masks.width - 1) & 1 == 1
}

// One column of an ordinary binary addition.
proof fn Layout.binary_column(self, a: u64, b: u64, carry: u64, sum: u64, index: Int) {
  require 0 <= index < @bases.size, carry <= 1, sum == a +% b +% carry

  spec out = @carry(a, b, sum, index + 1)
  claim @figure(sum, index) + @overflow(out)
    == @figure(a, index) + @figure(b, index) + @carry(a, b, sum, index)
  claim @is_marked(~((a & b) | ((a | b) & ~sum)), index) == (out == 0)
  claim @is_marked((~sum & b) | ((~sum | b) & a), index) == (out == 1)
  claim @figure(a, index) < 1 << @masks.width and @figure(sum, index) < 1 << @masks.width

  @figure_is_field(a, index)
  adding_a_field(a, b, carry, sum, index * @masks.width, @masks.width)
  marking_carries(a, b, carry, sum, index * @masks.width + @masks.width)
}

// The two ends of an ordinary binary addition.
proof fn Layout.binary_ends(self, a: u64, b: u64, carry: u64, sum: u64) {
  require carry <= 1, sum == a +% b +% carry

  spec out = ((a & b) | ((a | b) & ~sum)) >> 63
  claim @carry(a, b, sum, 0) == carry
  claim @spare(sum) + (if out == 1 { @spare(u64.max_value()) + 1 } else { 0 })
    == @spare(a) + @spare(b) + @carry(a, b, sum, @bases.size)

  adding_the_spare(a, b, carry, sum, @place_bits)
}

// The spare bits' bias fills them up, just as a field's does.
proof fn Layout.spare_bias_is_right(self) {
  claim @spare(@masks.bias) + @spare_limit() == @spare(u64.max_value()) by bits
  claim @spare_limit() == 0 or @spare(@masks.bias) == 0 by bits
}

proof fn masking_used(masks: Masks, place_bits: PlaceBits, word: u64) {
  require has_spare(masks, place_bits)
  claim (word & masks.used) >> place_bits
    == if masks.used >> place_bits == 0 { 0 } else { word >> place_bits }

  claim masks.used == u64.max_value() or masks.used == (u64(1) << place_bits) - 1
  claim masks.field_tops >> place_bits == 0
}

// If no place of a sum is 2^width or more, nothing is carried.
proof fn Layout.adding_without_carries(self, a: u64, b: u64, count: Int) {
  require 0 <= count <= @bases.size
  require every index in 0..count { @figure(a, index) + @figure(b, index) < 1 << @masks.width }
  claim @carry(a, b, a +% b, count) == 0
  claim every index in 0..count {
    @figure(a +% b, index) == @figure(a, index) + @figure(b, index)
  }

  if count > 0 {
    @adding_without_carries(a, b, count - 1)
    @binary_column(a, b, 0, a +% b, count - 1)
  }
}

proof fn Layout.subtracting_without_borrows(self, a: u64, b: u64, count: Int) {
  require 0 <= count <= @bases.size
  require every index in 0..count { @figure(a, index) >= @figure(b, index) }
  claim @carry(a -% b, b, a, count) == 0
  claim every index in 0..count {
    @figure(a -% b, index) == @figure(a, index) - @figure(b, index)
  }

  if count > 0 {
    @subtracting_without_borrows(a, b, count - 1)
    @binary_column(a -% b, b, 0, a, count - 1)
  }
}

// The biases of the marked fields.
spec fn Layout.marked_bias(self, marks: u64) -> u64 {
  @masks.bias & whole_fields(marks & @masks.field_tops, @masks.width)
}

proof fn Layout.widening_marks(self, marks: u64, count: Int) {
  require 0 <= count <= @bases.size
  claim borrows_if_marked(marks & @masks.field_tops, @masks.width, count * @masks.width)
  claim every index in 0..count {
    @figure(@marked_bias(marks), index)
      == if @is_marked(marks, index) { @figure(@masks.bias, index) } else { 0 }
  }

  if count > 0 {
    @widening_marks(marks, count - 1)
    @field_is_right(count - 1)
    if count < @bases.size { @field_is_right(count) }
    spacing(@masks.field_tops, @masks.width, count * @masks.width)
    widening_a_mark(marks, @masks.field_tops, @masks.bias, @masks.width, (count - 1) * @masks.width)
  }
}

proof fn Layout.masking_keeps_figure(self, word: u64, index: Int) {
  require 0 <= index < @bases.size
  claim @figure(word & @masks.used, index) == @figure(word, index)

  masking_used(@masks, @place_bits, word)
  @figure_is_field(word, index)
  @figure_is_field(word & @masks.used, index)
  masking_leaves_field(word, @place_bits, index * @masks.width, @masks.width)
}

proof fn Layout.removing_bias(self, word: u64, marks: u64, result: u64) {
  require result == @masks.remove_bias(word, marks)
  require every index in 0..@bases.size {
    if @is_marked(marks, index) { @figure(word, index) >= @figure(@masks.bias, index) }
  }

  claim every index in 0..@bases.size {
    @figure(result, index)
      == @figure(word, index)
        - if @is_marked(marks, index) { @figure(@masks.bias, index) } else { 0 }
  } by {
    @masking_keeps_figure(word -% @marked_bias(marks), index)
  }

  claim @spare(result) == if @spare_limit() == 0 { 0 } else { @spare(word) }

  bias = @marked_bias(marks)
  masking_used(@masks, @place_bits, word -% bias)
  @widening_marks(marks, @bases.size)
  widening_ends(marks, @masks.field_tops, @masks.bias, @masks.width, @place_bits)
  @subtracting_without_borrows(word, bias, @bases.size)
  @binary_ends(word -% bias, bias, 0, word)
}

// Whether the columns of x + y come to `sum`, given the carry into each of them.
spec fn Layout.is_column_sum(
  self,
  x: u64,
  y: u64,
  sum: u64,
  carry_in: Int,
  carry_out: Int,
  index: Int,
) -> Bool {
  0 <= index < @bases.size
    and @figure(sum, index) + (if carry_out == 1 { @bases[index] } else { 0 })
      == @figure(x, index) + @figure(y, index) + carry_in
}

// The carries are those of the binary addition of `a` and `y` that gives `raw`.
proof fn Layout.columns_add_up(self, x: u64, y: u64, sum: u64, a: u64, raw: u64, count: Int) {
  require 0 <= count <= @bases.size
  require every index in 0..count {
    @is_column_sum(x, y, sum, @carry(a, y, raw, index), @carry(a, y, raw, index + 1), index)
  }

  claim @value_below(sum, count) + @weight(count) * @carry(a, y, raw, count)
    == @value_below(x, count) + @value_below(y, count) + @carry(a, y, raw, 0)

  if count > 0 { @columns_add_up(x, y, sum, a, raw, count - 1) }
}

proof fn Layout.spares_add_up(
  self,
  x: u64,
  y: u64,
  sum: u64,
  carry_in: Int,
  carry: Int,
  carry_out: Int,
) {
  require 0 <= carry_out <= 1
  require @value_below(sum, @bases.size) + @radix * carry
    == @value_below(x, @bases.size) + @value_below(y, @bases.size) + carry_in
  require @spare(sum) + (if carry_out == 1 { @spare_limit() + 1 } else { 0 })
    == @spare(x) + @spare(y) + carry
  claim @value(sum) + @capacity() * carry_out == @value(x) + @value(y) + carry_in
}

proof fn Layout.adding_bias(self, x: u64) {
  require @allows(x)
  claim every index in 0..@bases.size {
    @figure(x +% @masks.bias, index) == @figure(x, index) + @figure(@masks.bias, index)
  }

  claim @spare(x +% @masks.bias) == @spare(x) + @spare(@masks.bias)

  @adding_without_carries(x, @masks.bias, @bases.size)
  @binary_ends(x, @masks.bias, 0, x +% @masks.bias)
  @spare_bias_is_right()
}

pub proof fn Layout.sum_is_exact(self, x: u64, y: u64, carry: u64) {
  require @allows(x), @allows(y), carry <= 1

  spec sum = @masks.add(x, y, carry).0
  spec carry_out = @masks.add(x, y, carry).1
  claim @allows(sum) and carry_out <= 1
  claim @value(sum) + @capacity() * carry_out == @value(x) + @value(y) + carry

  biased = x +% @masks.bias
  raw = biased +% y +% carry
  marks = ~((biased & y) | ((biased | y) & ~raw))
  @adding_bias(x)
  prove every index in 0..@bases.size {
    if @is_marked(marks, index) { @figure(raw, index) >= @figure(@masks.bias, index) }
  } by {
    @binary_column(biased, y, carry, raw, index)
  }

  @removing_bias(raw, marks, sum)
  prove every index in 0..@bases.size {
    @figure(sum, index) < @bases[index]
      and @is_column_sum(
        x,
        y,
        sum,
        @carry(biased, y, raw, index),
        @carry(biased, y, raw, index + 1),
        index,
      )
  } by {
    @binary_column(biased, y, carry, raw, index)
  }

  @columns_add_up(x, y, sum, biased, raw, @bases.size)
  @binary_ends(biased, y, carry, raw)
  @spare_bias_is_right()
  @spares_add_up(x, y, sum, carry, @carry(biased, y, raw, @bases.size), carry_out)
}

pub proof fn Layout.difference_is_exact(self, x: u64, y: u64, borrow: u64) {
  require @allows(x), @allows(y), borrow <= 1

  spec difference = @masks.subtract(x, y, borrow).0
  spec borrow_out = @masks.subtract(x, y, borrow).1
  claim @allows(difference) and borrow_out <= 1
  claim @value(x) + @capacity() * borrow_out == @value(difference) + @value(y) + borrow

  raw = x -% y -% borrow
  marks = (~x & y) | ((~x | y) & raw)
  prove borrow_out == ((raw & y) | ((raw | y) & ~x)) >> 63 by bits
  prove every index in 0..@bases.size {
    if @is_marked(marks, index) { @figure(raw, index) >= @figure(@masks.bias, index) }
  } by {
    @binary_column(raw, y, borrow, x, index)
  }

  @removing_bias(raw, marks, difference)
  prove every index in 0..@bases.size {
    @figure(difference, index) < @bases[index]
      and @is_column_sum(
        difference,
        y,
        x,
        @carry(raw, y, x, index),
        @carry(raw, y, x, index + 1),
        index,
      )
  } by {
    @binary_column(raw, y, borrow, x, index)
  }

  @columns_add_up(difference, y, x, raw, x, @bases.size)
  @binary_ends(raw, y, borrow, x)
  @spare_bias_is_right()
  @value_from_parts(x)
  @spares_add_up(difference, y, x, borrow, @carry(raw, y, x, @bases.size), borrow_out)
}
