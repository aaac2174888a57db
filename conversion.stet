part of mixedunits

// A declaration that an amount on one ladder is worth the same as an amount on another, such as
// that a guinea is £1 1s 0d. It works in both directions.
pub type Conversion { forward: Rate, backward: Rate }
  claim @forward.price_ladder.is_same_as(@backward.quantity_ladder)
  claim @backward.price_ladder.is_same_as(@forward.quantity_ladder)
  claim not @forward.price_ladder.is_same_as(@forward.quantity_ladder)
  claim @forward.price_value() == @backward.per_value()
    and @backward.price_value() == @forward.per_value()

// Whether these are the conversion's two ladders, in either order.
pub spec fn Conversion.joins(self, a: Ladder, b: Ladder) -> Bool {
  (a.is_same_as(@forward.quantity_ladder) and b.is_same_as(@forward.price_ladder))
    or (b.is_same_as(@forward.quantity_ladder) and a.is_same_as(@forward.price_ladder))
}

// The value of the amount that was declared on this one of its two ladders.
pub spec fn Conversion.declared_on(self, ladder: Ladder) -> Int {
  if ladder.is_same_as(@forward.quantity_ladder) {
    @forward.per_value()
  } else {
    @backward.per_value()
  }
}

// Declares that two amounts are worth the same. Neither can be zero.
pub fn Conversion.new(one: Amount, other: Amount) -> Conversion fails Refusal {
  claim if succeeds { result.joins(one.ladder, other.ladder) }
  claim succeeds
    == (not one.ladder.is_same_as(other.ladder) and one.value() > 0 and other.value() > 0)
  claim if succeeds {
    result.declared_on(one.ladder) == one.value()
      and result.declared_on(other.ladder) == other.value()
  }

  // Otherwise a shilling could be declared to be worth two.
  if one.ladder.is_same_as(other.ladder) { fail :same_ladder }
  Conversion { forward: Rate(other, one), backward: Rate(one, other) }
}

// Converts an amount on either of the two ladders to the other.
pub fn Conversion.convert(self, amount: Amount) -> Valuation fails Refusal {
  claim succeeds
    == (amount.ladder.is_same_as(@forward.quantity_ladder)
      or amount.ladder.is_same_as(@backward.quantity_ladder))
  claim if succeeds { @joins(amount.ladder, result.amount.ladder) }
  claim if succeeds {
    result.comes_to(
      amount.value() * @declared_on(result.amount.ladder),
      @declared_on(amount.ladder),
    )
  }

  if amount.ladder.is_same_as(@backward.quantity_ladder) { return @backward.price(amount) }
  @forward.price(amount) catch refusal {
    if @shared_name(amount.ladder) is some(name) { fail :different_ladders(name, name) }
    fail refusal
  }
}

// Returns the sum of two amounts on the conversion's two ladders, one on each. The sum is on this
// amount's ladder, and comes with what was left over in converting `other`.
pub fn Amount.plus_converted(self, other: Amount, conversion: Conversion) -> Valuation
    fails Refusal {
  spec ours = conversion.declared_on(@ladder)
  spec theirs = conversion.declared_on(other.ladder)
  claim succeeds == conversion.joins(@ladder, other.ladder)
  claim if succeeds { identical(result.amount.ladder, @ladder) }
  claim if succeeds {
    result.comes_to(@value() * theirs + other.value() * ours, theirs)
  }

  conversion.check_joins(@ladder, other.ladder)
  Valuation { amount, remainder } = conversion.convert(other)
  Valuation { amount: @plus(amount), remainder }
}

// A refusal names whichever of the two is out of place, and the ladder that should be there.
fn Conversion.check_joins(self, a: Ladder, b: Ladder) fails Refusal {
  claim succeeds == @joins(a, b)

  is_backward = a.is_same_as(@backward.quantity_ladder) or b.is_same_as(@backward.price_ladder)
  rate = if is_backward { @backward } else { @forward }
  if a.is_same_as(rate.quantity_ladder) and b.is_same_as(rate.price_ladder) { return }

  if (@shared_name(a) else @shared_name(b)) is some(name) { fail :different_ladders(name, name) }
  rate.quantity_ladder.check_same(a)
  rate.price_ladder.check_same(b)
}

// Returns the ladder's name if it's neither side of the conversion, but has the name of one. A
// refusal says that first, since by the names alone the ladder seems to fit.
fn Conversion.shared_name(self, ladder: Ladder) -> Text? {
  (one, other) = (@forward.quantity_ladder, @forward.price_ladder)
  if ladder.is_same_as(one) or ladder.is_same_as(other) { return none }
  if ladder.name() == one.name() or ladder.name() == other.name() { ladder.name() } else { none }
}
