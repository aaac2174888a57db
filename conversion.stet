part of mixedunits

// A declaration that an amount on one ladder is worth the same as an amount on another, such as
// that a guinea is £1 1s 0d. It works in both directions.
pub type Conversion { forward: Rate, backward: Rate }
  claim @forward.price_ladder.is_same_as(@backward.quantity_ladder)
  claim @backward.price_ladder.is_same_as(@forward.quantity_ladder)
  claim not @forward.price_ladder.is_same_as(@forward.quantity_ladder)
  claim @forward.price_value() == @backward.per_value()
    and @backward.price_value() == @forward.per_value()

// Whether these are the conversion's two ladders, in either order.
pub spec fn Conversion.joins(self, a: Ladder, b: Ladder) -> Bool {
  (a.is_same_as(@forward.quantity_ladder) and b.is_same_as(@forward.price_ladder))
    or (b.is_same_as(@forward.quantity_ladder) and a.is_same_as(@forward.price_ladder))
}

// The value of the amount that was declared on this one of its two ladders.
pub spec fn Conversion.declared_on(self, ladder: Ladder) -> Int {
  if ladder.is_same_as(@forward.quantity_ladder) {
    @forward.per_value()
  } else {
    @backward.per_value()
  }
}

// Declares that two amounts are worth the same. Neither can be zero.
pub fn Conversion.new(one: Amount, other: Amount) -> Conversion fails Refusal {
  claim if succeeds { result.joins(one.ladder, other.ladder) }
  claim succeeds
    == (not one.ladder.is_same_as(other.ladder) and one.value() > 0 and other.value() > 0)
  claim if succeeds {
    result.declared_on(one.ladder) == one.value()
      and result.declared_on(other.ladder) == other.value()
  }

  // Otherwise a shilling could be declared to be worth two.
  if one.ladder.is_same_as(other.ladder) { fail :same_ladder }
  Conversion { forward: Rate(other, one), backward: Rate(one, other) }
}

// Converts an amount on either of the two ladders to the other.
pub fn Conversion.convert(self, amount: Amount) -> Valuation fails Refusal {
  claim succeeds
    == (amount.ladder.is_same_as(@forward.quantity_ladder)
      or amount.ladder.is_same_as(@backward.quantity_ladder))
  claim if succeeds { @joins(amount.ladder, result.amount.ladder) }
  claim if succeeds {
    result.comes_to(
      amount.value() * @declared_on(result.amount.ladder),
      @declared_on(amount.ladder),
    )
  }

  found = @rate_from(amount.ladder) catch mismatch { fail mismatch.refusal() }
  rate = found else fail :different_ladders(@forward.quantity_ladder.name(), amount.ladder.name())
  rate.price_matching(amount)
}

// Returns the sum of two amounts on the conversion's two ladders, one on each. The sum is on this
// amount's ladder, and comes with what was left over in converting `other`.
pub fn Amount.plus_converted(self, other: Amount, conversion: Conversion) -> Valuation
    fails Refusal {
  spec ours = conversion.declared_on(@ladder)
  spec theirs = conversion.declared_on(other.ladder)
  claim succeeds == conversion.joins(@ladder, other.ladder)
  claim if succeeds { identical(result.amount.ladder, @ladder) }
  claim if succeeds {
    result.comes_to(@value() * theirs + other.value() * ours, theirs)
  }

  rate = conversion.rate_into(@ladder, other.ladder) catch mismatch { fail mismatch.refusal() }
  Valuation { amount, remainder } = rate.price_matching(other)
  Valuation { amount: @plus(amount), remainder }
}

// Returns the rate that converts amounts on this ladder, or none if it's neither side. Every use of
// a conversion chooses its direction here. A ladder that only has the name of a side is refused for
// that, since by the names alone it seems to fit.
fn Conversion.rate_from(self, ladder: Ladder) -> read Rate? fails Mismatch {
  from self

  (one, other) = (@forward.quantity_ladder, @backward.quantity_ladder)
  if ladder.is_same_as(one) { return @forward }
  if ladder.is_same_as(other) { return @backward }
  if ladder.name() == one.name() or ladder.name() == other.name() {
    fail shared_name(ladder.name())
  }

  none
}

// Returns the rate from `source` to `target`, which have to be the conversion's two ladders. A
// refusal names whichever of them is out of place, and the ladder that should be there.
fn Conversion.rate_into(self, target: Ladder, source: Ladder) -> read Rate fails Mismatch {
  from self
  claim succeeds == @joins(target, source)
  claim if succeeds {
    result.is_between(source, target)
      and result.price_value() == @declared_on(target)
      and result.per_value() == @declared_on(source)
  }

  (back, onward) = (@rate_from(target), @rate_from(source))
  if back is some(rate) { rate.price_ladder.check_same(source) }

  // If neither is a side, it's `target` that's refused.
  rate = onward else @backward
  rate.price_ladder.check_same(target)
  rate
}
