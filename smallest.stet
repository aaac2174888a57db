part of mixedunits

// Returns the amount as a count of its ladder's smallest unit.
pub fn Amount.to_smallest(self) -> Nat {
  claim result.value() == @value()

  if @short_count() is some(count) { return Nat.from_u64(count) }

  proof @value_from_largest()
  var count = @largest_place()
  for position, layout in reverse @ladder.definition.layouts {
    invariant @ladder.joined(@words(), position, count.value()) == @value()

    proof @ladder.layout_is(position)
    worth = layout.worth(layout.fields(@word_at(position)))
    count = count.mul(Nat.from_u64(layout.radix)).add(Nat.from_u64(worth))
  }

  count
}

// Returns the amount that's worth this many of the smallest unit.
pub fn Ladder.from_smallest(self, count: Nat) -> Amount {
  claim identical(result.ladder, self) and result.value() == count.value()
  claim never panics except ["deep recursion"]

  var amount = @zero(), rest = copy count
  for position, layout in @definition.layouts {
    invariant identical(amount.ladder, self) and is_zero_from(amount.words(), position)
    invariant position == 0
      or @layout_at(position - 1).spare(word_in(amount.words(), position - 1)) == 0
    invariant amount.value() + @lowest_unit(position) * rest.value() == count.value()

    proof {
      @layout_is(position)
      @making_a_word(position, rest.value())
    }

    division = rest.div_rem(Nat.from_u64(layout.radix)) else panic("a radix isn't zero")
    worth = division.remainder.to_u64() else panic("a remainder is below the radix")
    amount.set_bits(position, layout.spread(worth).0)
    rest = division.quotient
  }

  amount.set_largest(rest.limbs)
  amount
}

// Returns any number of one unit, carried into the larger ones, so 25 shillings is £1 5s 0d.
pub fn Ladder.of(self, count: Int, symbol: Str) -> Amount fails Refusal {
  claim succeeds == (count >= 0 and @symbols().any(each => each == symbol))
  claim if succeeds and @symbols().find_where(each => each == symbol) is some(unit) {
    identical(result.ladder, self) and result.value() == count * @unit_worth(unit)
  }

  unit = @symbols().find_where(each => each == symbol) else fail :unknown_symbol(symbol)
  var smallest = Nat.from_u64(u64.of(count) else fail :negative)
  for index, base in @definition.bases[unit..] {
    invariant smallest.value() * @unit_worth(unit + index) == count * @unit_worth(unit)

    smallest = smallest.mul(Nat.from_u64(u64(base)))
  }

  @from_smallest(smallest)
}

// Like to_smallest, for an amount of one word. It allocates nothing.
fn Amount.short_count(self) -> u64? {
  claim if result is some(count) { count == @value() }

  proof @ladder.one_word(@low)
  if @high.is_empty() { @ladder.definition.layouts[0].worth(@low) } else { none }
}

// Like from_smallest, but allocates nothing if the amount fits in one word.
fn Ladder.from_short_count(self, count: u64) -> Amount {
  claim identical(result.ladder, self) and result.value() == count

  layout = @definition.layouts[0]
  (fields, rest) = layout.spread(count)
  if rest > layout.spare_limit() { return @from_smallest(Nat.from_u64(count)) }
  proof {
    layout.setting_spare(fields, rest)
    @one_word(fields | (rest <<% layout.place_bits))
  }

  Amount { ladder: self, low: fields | (rest <<% layout.place_bits), high: [] }
}
