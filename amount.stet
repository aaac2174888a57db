part of mixedunits

// A quantity on a ladder, which is never negative and has no upper limit.
//
// It's a series of words. The ladder's layouts describe the first of them, and the largest unit is
// a binary number in all the bits that follow. Most amounts have only the low word, and so allocate
// nothing. No amount ends with a high word of zero, so equal amounts have equal words.
pub type Amount { pub readonly ladder: Ladder, low: u64, high: List<u64> }
  where high.is_empty() or high[high.size - 1] != 0
  // Every place is below its own base.
  claim @ladder.allows([@low] + @high)

Amount is Equal

pub fn Ladder.zero(self) -> Amount {
  claim identical(result.ladder, self) and result.value() == 0

  proof @layout_at(0).zero_is_worth_nothing()
  Amount { ladder: self, low: 0, high: [] }
}

// Makes an amount from one number for each unit, from the largest down. A place that has reached
// its base is refused, since it's likely to have been miscopied.
pub fn Ladder.amount(self, places: [Int]) -> Amount fails Refusal {
  claim succeeds
    == (places.size == @symbols().size
      and places[0] >= 0
      and every index, base in @bases() { 0 <= places[index + 1] < base })
  claim if succeeds {
    identical(result.ladder, self) and result.value() == @worth(places)
  }

  Definition { symbols, bases, layouts, .. } = @definition
  if places.size != symbols.size { fail :wrong_place_count(symbols.size, places.size) }
  for index, value in places {
    if value < 0 or (index > 0 and value >= bases[index - 1]) {
      fail :place_out_of_range(symbols[index], value)
    }
  }

  var amount = @zero(), unit = places.size - 1
  proof @layout_is(0)
  for position, layout in layouts {
    invariant identical(amount.ladder, self) and unit == @base_index(position, 0) + 1
    invariant amount.value() + @lowest_unit(position) * @worth(places[..unit + 1]) == @worth(places)
    invariant position == 0
      or @layout_at(position - 1).spare(word_in(amount.words(), position - 1)) == 0

    proof {
      @layout_is(position)
      @lowest_unit_is_weight(position)
    }

    for index in 0..layout.bases.size {
      invariant is_zero_from(amount.words(), position + 1)
      invariant layout.is_clear_from(word_in(amount.words(), position), index)
      invariant amount.value()
          + @weight(position) * (layout.weight(index) * @worth(places[..unit + 1]))
        == @worth(places)

      proof {
        @base_is(position, index)
        @allows_word(amount.words(), position)
        layout.setting_place(word_in(amount.words(), position), places[unit], index)
        @making_a_place(places, unit, position, index)
      }

      amount.set_bits(position, layout.at_place(places[unit], index))
      unit -= 1
    }
  }

  amount.set_largest([u64(places[0])])
  amount
}

// Returns one number for each unit, from the largest down. If the first could be too large for an
// Int, use largest_place and smaller_places.
pub fn Amount.places(self) -> List<Int> fails Refusal {
  claim succeeds == (@largest() <= Int.max_value())
  claim if succeeds {
    result == [@largest()] + @smaller_places() and @ladder.worth(result) == @value()
  }

  largest = @largest_place().to_integer().to_int() else fail :too_large_for_int
  [largest] + @smaller_places()
}

// Returns how many of the largest unit there are.
pub fn Amount.largest_place(self) -> Nat {
  claim result.value() == @largest() and result.value() == @figure(0)

  layouts = @ladder.definition.layouts
  first = layouts.size - 1
  words = List.filled_by(max(@word_count() - first, 0), index => @word_at(first + index))
  proof {
    @ladder.layout_is(first)
    @largest_is_figure()
  }

  prove words == words_from(@words(), first)
  Nat.from_limbs(words).shr(layouts[first].place_bits)
}

// Returns every place but the largest, from the largest down.
pub fn Amount.smaller_places(self) -> List<Int> {
  claim result.size == @ladder.bases().size
  claim every index, figure in result { 0 <= figure < @ladder.bases()[index] }
  claim every index, figure in result { figure == @figure(index + 1) }
  claim @ladder.worth([@largest()] + result) == @value()

  proof @value_from_largest()
  var places = List<Int>()
  for position, layout in reverse @ladder.definition.layouts {
    invariant places.size == @ladder.base_index(position, 0) + 1 and @ladder.are_below_bases(places)
    invariant every at, figure in places { figure == @figure(at + 1) }
    invariant @ladder.joined(@words(), position, @ladder.worth([@largest()] + places)) == @value()

    spec bits = word_in(@words(), position)
    proof @ladder.layout_is(position)
    for index in reverse 0..layout.bases.size {
      spec higher = @ladder.worth([@largest()] + places)

      invariant @ladder.joined(
        @words(),
        position,
        layout.value_below(bits, index) + layout.weight(index) * higher,
      ) == @value()

      proof {
        @reading_a_place(places, position, index)
        @figure_is_in_word(position, index)
      }

      places.push(layout.place(@word_at(position), index))
    }
  }

  places
}

pub fn Amount.is_zero(self) -> Bool {
  claim result == (@value() == 0)

  proof @equals_by_value(@ladder.zero())
  @low == 0 and @high.is_empty()
}

// Prints as "£3 4s 6d" or "2cwt 0qr 14lb".
Amount is Shown {
  fn text(self) -> Text {
    symbols = @ladder.symbols()
    var text = with_symbol("{@largest_place()}", symbols[0])
    for index, value in @smaller_places() {
      text.add(" {with_symbol("{value}", symbols[index + 1])}")
    }

    text
  }
}

const leading_symbols: List<Text> = ["£", "₤", "$", "€", "¥", "₹", "ƒ"]

fn with_symbol(number: Str, symbol: Str) -> Text {
  if leading_symbols.has(symbol) { return "{symbol}{number}" }

  // A space wouldn't be enough, since "3 1/4d" reads as threepence farthing.
  if opens_with_number(symbol) { "{number}×{symbol}" } else { "{number}{symbol}" }
}

// Whether a numeral comes before any letter or slash, as in "8ths", " ¼d" and ".5d", but not "/4d".
fn opens_with_number(symbol: Str) -> Bool {
  for c in symbol.chars {
    if unicode.category(c) is :decimal_number | :letter_number | :other_number { return true }
    if c == '/' or (unicode.is_letter(c) and not unicode.is_default_ignorable(c)) { return false }
  }

  false
}

fn Amount.word_count(self) -> Int { 1 + @high.size }

// The words past the end are all zero.
fn Amount.word_at(self, position: Size) -> u64 {
  claim result == word_in(@words(), position)

  if position == 0 { @low } else { @high.get(position - 1) else 0 }
}

fn Amount.set_bits(edit self, position: Size, bits: u64) {
  spec before = (old self).words()
  proved require @ladder.layout_at(position).allows(word_in(before, position) | bits)
  claim identical(@ladder, old @ladder)
  claim is_replaced(before, @words(), position, word_in(before, position) | bits)
  claim @value()
    == (old self).value()
      + @ladder.gain(position, word_in(before, position), word_in(before, position) | bits)

  if position == 0 {
    @low |= bits
  } else if position <= @high.size {
    @high[position - 1] |= bits
  } else if bits != 0 {
    @high.extend(List.filled(position - @word_count(), u64(0)) + [bits])
  }

  proof {
    @ladder.allows_replaced(before, [@low] + @high, position, word_in(before, position) | bits)
    @ladder.value_replaced(before, [@low] + @high, position, word_in(before, position) | bits)
  }
}

// Fills in the largest place, which has to be zero, from its digits in base 2^64.
fn Amount.set_largest(edit self, limbs: [u64]) {
  spec last = (old @ladder).last_layout()
  proved require @ladder.layout_at(last).spare(word_in(@words(), last)) == 0
  proved require is_zero_from(@words(), last + 1)
  claim identical(@ladder, old @ladder)
  claim @value() == (old self).value() + @ladder.lowest_unit(last + 1) * big.limbs_value(limbs)

  first = @ladder.definition.layouts.size - 1
  shift = @ladder.definition.layouts[first].place_bits
  proof {
    @ladder.layout_is(first)
    @ladder.lowest_unit_is_weight(first)
  }

  for index, limb in limbs {
    invariant identical(@ladder, old @ladder)
    invariant word_in(@words(), first + index) >> shift == 0
      and is_zero_from(@words(), first + index + 1)
    invariant @value()
        + @ladder.limb_unit(first + index) * big.limbs_value(words_from(limbs, index))
      == (old self).value() + @ladder.lowest_unit(last + 1) * big.limbs_value(limbs)

    proof {
      @ladder.allows_word(@words(), first + index)
      @ladder.placing_a_limb(first + index, word_in(@words(), first + index), limbs, index)
    }

    @set_bits(first + index, limb <<% shift)
    if shift > 0 { @set_bits(first + index + 1, limb >> (64 - shift)) }
  }
}
