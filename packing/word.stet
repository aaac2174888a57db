// Packs places with different bases into one 64-bit word, and adds or subtracts them all at once.
//
// Each place has a field of bits, with the smallest unit lowest. A field's bias is 2^width - base,
// so once the bias is added, the field overflows into the next one exactly when the place reaches
// its base. A field that didn't overflow then has its bias taken out again.
//
//               pounds | shillings | pence
//   bias             0 |  32 - 20  | 32 - 12
//
// The fields of a word all have the same width. That wastes a few bits, but it lets a single shift
// turn the carries into a mask of whole fields.

part meaning, proofs/layout, proofs/places, proofs/carries, proofs/totals, proofs/order

// The places leave a word's highest bit free, so the product of their bases fits in a u64.
pub const max_place_bits = 63

pub type Base = Int where it >= 2
pub type Width = Int where 1 <= it <= max_place_bits
pub type PlaceBits = Int where 0 <= it <= max_place_bits

// All that addition and subtraction need to know about a word.
pub data Masks {
  width: Width,
  bias: u64,

  // The highest bit of each field.
  field_tops: u64,

  // The bits that can be set in a finished word.
  used: u64,
}

// A word with no fields, which holds an ordinary binary digit of the largest unit.
pub const binary = Masks { width: 1, bias: 0, field_tops: 0, used: u64.max_value() }

// Returns x + y + carry, and the carry into the next word. A carry is 0 or 1.
pub inline fn Masks.add(self, x: u64, y: u64, carry: u64) -> (u64, u64) {
  biased = x +% @bias
  sum = biased +% y +% carry
  carries = (biased & y) | ((biased | y) & ~sum)
  (@remove_bias(sum, ~carries), carries >> 63)
}

// Returns x - y - borrow, and the borrow from the next word. A field that borrows gains 2^width
// where it should gain its base, so it too is over by its bias.
pub inline fn Masks.subtract(self, x: u64, y: u64, borrow: u64) -> (u64, u64) {
  difference = x -% y -% borrow
  borrows = (~x & y) | ((~x | y) & difference)
  (@remove_bias(difference, borrows), borrows >> 63)
}

// Takes the bias out of each field whose highest bit is set in `marks`.
inline fn Masks.remove_bias(self, word: u64, marks: u64) -> u64 {
  tops = marks & @field_tops
  fields = (tops <<% 1) -% (tops >> (@width - 1))
  (word -% (@bias & fields)) & @used
}

const lanes = 16

// Returns the sum of many words, and how many times it carried into the next word. Each addition
// has to wait for the one before, so this keeps a separate sum in each lane of a vector.
pub simd fn Layout.total(self, words: [u64]) -> (u64, u64) {
  proved require @allows_all(words)
  claim @allows(result.0) and @value(result.0) + @capacity() * result.1 == @total_value(words)

  proof @zero_is_worth_nothing()
  masks = @masks
  var sums = [u64(0); lanes], carry_counts = [u64(0); lanes], at: Size = 0
  while at + lanes <= words.size {
    for lane in 0..lanes {
      // The lanes and their carries come to the total of the words so far.
      invariant @is_partial_total(sums, carry_counts, words[..at + lane])

      (sum, carry) = masks.add(sums[lane], words[at + lane], 0)
      proof @adding_in_a_lane(sums, carry_counts, words, at + lane, lane)
      sums[lane] = sum
      carry_counts[lane] = carry_counts[lane] +% carry  // It can't exceed the number of words.
    }

    at += lanes
  }

  (of_lanes, lane_carries) = @add_each(0, sums)
  (total, last_carries) = @add_each(of_lanes, words[at..])
  (total, carry_counts.sum() + lane_carries + last_carries)
}

fn Layout.add_each(self, start: u64, words: [u64]) -> (u64, u64) {
  proved require @allows(start), @allows_all(words)
  claim @allows(result.0) and result.1 <= words.size
  claim @value(result.0) + @capacity() * result.1 == @value(start) + @total_value(words)

  var total = start, carries: u64 = 0
  for word in words {
    proof @sum_is_exact(total, word, 0)
    (sum, carry) = @masks.add(total, word, 0)
    total = sum
    carries += carry
  }

  (total, carries)
}

// What the bits above a word's fields are for.
pub type Spare = padding | largest_unit

pub type Layout {
  // The smallest unit's base is first.
  pub readonly bases: List<Base>,
  pub readonly masks: Masks,
  pub readonly place_bits: PlaceBits,

  // The product of the bases.
  pub readonly radix: u64 where it > 0,
}
  claim @place_bits == @bases.size * @masks.width and @radix == product(@bases, @bases.size)
  claim has_fields(@masks.bias, @masks.field_tops, @masks.width, @bases, @bases.size)
  claim has_spare(@masks, @place_bits)

pub Layout is Equal

fn width_for(base: Base) -> Width {
  claim base <= 1 << result

  u64(base - 1).bit_width()
}

fn Layout.new(bases: [Base], spare: Spare) -> Layout {
  proved require every base in bases { bases.size * width_for(base) <= max_place_bits }
  claim result.bases == bases
  claim if spare is :padding {
    result.spare_limit() == 0
  } else {
    result.masks.used == u64.max_value()
  }

  width = width_for(bases.max() else 2)
  place_bits: PlaceBits = bases.size * width
  var bias: u64 = 0, field_tops: u64 = 0, used = u64.max_value(), radix: u64 = 1
  for index, base in bases {
    invariant index * width <= max_place_bits and radix <= 1 << (index * width)
    invariant radix == product(bases, index) and has_fields(bias, field_tops, width, bases, index)
    invariant above(bias, index * width) == 0 and above(field_tops, index * width) == 0

    proof {
      top_bit(index * width, width)
      product_grows(radix, base, 1 << (index * width), 1 << width)
      setting_field(bias, (u64(1) << width) - u64(base), index, width)
      setting_field(field_tops, u64(1) << (width - 1), index, width)
    }

    radix *= u64(base)
    bias |= ((u64(1) << width) - u64(base)) << (index * width)
    field_tops |= u64(1) << (index * width + width - 1)
  }

  // Padding is biased with ones, so that a carry runs through it and out of the word.
  if spare is :padding {
    used = (u64(1) << place_bits) - 1
    proof higher_bits_leave_fields(bias, ~used, bases.size, width)
    prove (bias | ~used) | used == u64.max_value() by bits
    bias |= ~used
  }

  Layout { bases: copy bases, masks: Masks { width, bias, field_tops, used }, place_bits, radix }
}

// Shares places out among as few words as it can, given their bases from the smallest unit up. The
// largest unit has no base, and starts in the spare bits of the last word.
pub fn lay_out(bases: [Base]) -> List<Layout> {
  claim is_laid_out(result, bases)

  var layouts = List<Layout>(), start = 0, width = 1
  for index, base in bases {
    invariant 0 <= start <= index and is_started(layouts, bases, start)
    invariant every at in start..index { width_for(bases[at]) <= width }

    // The places since `start` fit in one word, so they can be closed off at any time.
    invariant 1 <= width and width * (index - start) <= max_place_bits

    width = max(width, width_for(base))
    if width * (index + 1 - start) > max_place_bits {
      layout = Layout(bases[start..index], :padding)

      // Any one place fits in a word, so no word is left empty.
      prove start < index
      layouts.push(layout)
      (start, width) = (index, width_for(base))
    }
  }

  last = Layout(bases[start..], :largest_unit)
  layouts.push(last)
  layouts
}

// Returns one of a word's places, counting from the smallest.
pub fn Layout.place(self, word: u64, index: Int) -> Int {
  require 0 <= index < @bases.size
  claim result == @figure(word, index)

  Int((word >> (index * @masks.width)) & ((u64(1) << @masks.width) - 1))
}

// Returns the word that has this value in one place, and zero in the others.
pub fn Layout.at_place(self, value: Int, index: Int) -> u64 {
  require 0 <= index < @bases.size, 0 <= value < @bases[index]

  u64(value) << (index * @masks.width)
}

// Returns a word without its spare bits.
pub fn Layout.fields(self, word: u64) -> u64 {
  claim @value(result) == @value_below(word, @bases.size)

  proof @dropping_spare(word)
  word & ((u64(1) << @place_bits) - 1)
}

// Returns the largest number that the spare bits can hold, which is 0 if they're padding.
pub fn Layout.spare_limit(self) -> u64 { @masks.used >> @place_bits }

// Returns what a word is worth in its lowest unit, spare bits included. That's never more than the
// word itself, since no base is above 2^width.
pub fn Layout.worth(self, word: u64) -> u64 {
  claim result == @value(word)

  var count = word >> @place_bits
  for index, base in reverse @bases {
    invariant @value_below(word, index) + @weight(index) * count == @value(word)

    // This is why the count can't overflow.
    invariant count <= above(word, index * @masks.width)

    proof @worth_fits(word, index, count)
    count = count * u64(base) + u64(@place(word, index))
  }

  count
}

// Carries a count of the lowest unit through the fields. Returns them, and what's carried out.
pub fn Layout.spread(self, count: u64) -> (u64, u64) {
  claim @allows(result.0) and @spare(result.0) == 0
  claim @value(result.0) + @radix * result.1 == count

  proof @zero_is_worth_nothing()
  var word: u64 = 0, rest = count
  for index, base in @bases {
    invariant @value(word) + @weight(index) * rest == count

    proof @setting_place(word, rest % u64(base), index)
    word |= (rest % u64(base)) <<% (index * @masks.width)
    rest /= u64(base)
  }

  (word, rest)
}
