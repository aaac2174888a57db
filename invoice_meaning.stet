// An invoice's rules, as the claims state them. They share no arithmetic with the check itself.
// Money is counted in the smallest unit, and is negative when it's in the buyer's favor.
part of mixedunits

pub type Rational = rational.Rational

pub spec fn Rate.value(self) -> Rational { fraction(@price_value(), @per_value()) }

pub spec fn Line.price_ladder(self) -> Ladder {
  match @pricing {
    :plain => @written.ladder
    :count(_, each) => each.ladder
    :quantity(_, rate) => rate.price_ladder
  }
}

// Whether the line can be priced on this ladder.
pub spec fn Line.fits(self, money: Ladder) -> Bool {
  if @pricing is :count(count, _) and count < 0 { return false }
  if @pricing is :quantity(quantity, rate)
      and not quantity.ladder.is_same_as(rate.quantity_ladder) {
    return false
  }

  conversion = @conversion else return @price_ladder().is_same_as(money)
  conversion.joins(@price_ladder(), money)
}

pub spec fn Entry.fits(self, money: Ladder) -> Bool {
  opaque
  match self {
    :charge(line) | :credit(line) => line.written.ladder.is_same_as(money) and line.fits(money)
    :discount(rate, written) => written.ladder.is_same_as(money)
      and rate.is_between(money, money)
      and rate.price_value() <= rate.per_value()
    :total(_, written) => written.ladder.is_same_as(money)
    :brought_forward(earlier, _, written) =>
      written.ladder.is_same_as(money) and earlier.written_balance.amount.ladder.is_same_as(money)
  }
}

pub spec fn Invoice.step_value(self) -> Int {
  if @step is some(step) { step.value() } else { 1 }
}

pub spec fn Invoice.step_fits(self) -> Bool {
  if @step is some(step) { step.ladder.is_same_as(@ladder) and step.value() > 0 } else { true }
}

// Whether all of the first `count` entries fit.
pub spec fn Invoice.fits_up_to(self, count: Int) -> Bool {
  count <= @entries.size and every index in 0..count { @entries[index].fits(@ladder) }
}

// Whether the report counts an invoice with this reference: its own, or one that's brought forward.
pub spec fn Report.counts(self, reference: Text) -> Bool { @references.has(reference) }

// How often the reference comes, among the invoice and all that its first `count` entries bring
// forward.
pub spec fn Invoice.times_counted(self, reference: Text, count: Int) -> Int {
  decreases max(count, 0)

  entry = @entries.get(count - 1) else return Int(@reference == reference)
  @times_counted(reference, count - 1)
    + Int(entry is :brought_forward(earlier, ..) and earlier.counts(reference))
}

// Whether the first `count` entries all fit, and none brings in a repeat.
pub spec fn Invoice.is_good_up_to(self, count: Int) -> Bool {
  @fits_up_to(count) and every reference: Text { @times_counted(reference, count) <= 1 }
}

pub spec fn Line.exact_price(self, money: Ladder) -> Rational {
  opaque
  price = match @pricing {
    :plain => whole(@written.value())
    :count(count, each) => whole(each.value()).times(whole(count))
    :quantity(quantity, rate) => whole(quantity.value()).times(rate.value())
  }

  conversion = @conversion else return price
  price.times(fraction(conversion.declared_on(money), conversion.declared_on(@price_ladder())))
}

// Whether it's written with a direction, and may not be rounded.
pub spec fn Entry.is_a_balance(self) -> Bool { self is :total(..) | :brought_forward(..) }

// What the clerk wrote. Only a balance can be negative.
pub spec fn Entry.written_value(self) -> Int {
  match self {
    :charge(line) | :credit(line) => line.written.value()
    :discount(_, written) => written.value()
    :total(:owed, written) | :brought_forward(_, :owed, written) => written.value()
    :total(:in_favor, written) | :brought_forward(_, :in_favor, written) => -written.value()
  }
}

// It's -1 for an entry that counts as a credit on this running total, and otherwise 1.
pub spec fn Entry.sign(self, running: Int) -> Int {
  if self is :credit(_) or (self is :discount(..) and running >= 0) { -1 } else { 1 }
}

pub spec fn Entry.running_after(self, running: Int) -> Int {
  if self is :total(..) { @written_value() } else { running + @sign(running) * @written_value() }
}

// The clerk's running total after the first `count` entries.
pub spec fn Invoice.running_total(self, count: Int) -> Int {
  decreases max(count, 0)

  entry = @entries.get(count - 1) else return 0
  entry.running_after(@running_total(count - 1))
}

// What the entry makes of a balance, with no slip and no rounding.
pub spec fn Entry.exactly_after(self, balance: Rational, money: Ladder) -> Rational {
  opaque
  match self {
    :charge(line) => balance.plus(line.exact_price(money))
    :credit(line) => balance.minus(line.exact_price(money))
    :discount(rate, _) => balance.minus(balance.times(rate.value()))
    :total(..) => balance
    :brought_forward(earlier, ..) => balance.plus(earlier.true_balance.value())
  }
}

// What the first `count` entries truly come to.
pub spec fn Invoice.true_balance(self, count: Int) -> Rational {
  decreases max(count, 0)

  entry = @entries.get(count - 1) else return whole(0)
  entry.exactly_after(@true_balance(count - 1), @ladder)
}

// What an amount and its remainder are worth together.
pub spec fn with_fraction(amount: Amount, remainder: Fraction) -> Rational {
  fraction(
    amount.value() * remainder.denominator() + remainder.numerator(),
    remainder.denominator(),
  )
}

pub spec fn ExactFigure.value(self) -> Rational {
  size = with_fraction(@amount, @remainder)
  if @direction is some(:in_favor) { size.negated() } else { size }
}

// Whether the figure shows this balance, with a direction unless it's zero.
pub spec fn ExactFigure.shows(self, balance: Rational, money: Ladder) -> Bool {
  identical(@amount.ladder, money)
    and @value() == balance
    and (@direction is none) == (balance == whole(0))
}

// What should have been written, on this running total.
pub spec fn Entry.exact(self, running: Int, money: Ladder) -> Rational {
  match self {
    :charge(line) | :credit(line) => line.exact_price(money)
    :discount(rate, _) => whole(max(running, -running)).times(rate.value())
    :total(..) => whole(running)
    :brought_forward(earlier, ..) => earlier.written_balance.value()
  }
}

pub spec fn Entry.error(self, running: Int, money: Ladder) -> Rational {
  whole(@written_value()).minus(@exact(running, money))
}

// Whether this count is a whole number of the symbol's unit, but not of the next larger one.
pub spec fn Ladder.is_smallest_unit_in(self, count: Int, symbol: Text) -> Bool {
  any unit in 0..@symbols().size {
    @symbols()[unit] == symbol
      and count % @unit_worth(unit) == 0
      and (unit == 0 or count % @unit_worth(unit - 1) != 0)
  }
}

pub spec fn Entry.deserves(
  self,
  judgment: Judgment,
  error: Rational,
  running: Int,
  step: Int,
) -> Bool {
  if error == whole(0) { return judgment is :right }
  if self is :total(_, written) | :brought_forward(_, _, written) {
    :wrong_under(symbol) = judgment else return false
    return error.below == 1 and written.ladder.is_smallest_unit_in(error.size().above, symbol)
  }

  if self is :discount(..) and @written_value() > max(running, -running) {
    return judgment is :wrong
  }

  is_rounded = step > 0 and @written_value() % step == 0 and error.is_within(step)
  if is_rounded { judgment is :rounded } else { judgment is :wrong }
}

// The share of a balance that's left after this entry's discount, if it is one.
pub spec fn Entry.share_left(self) -> Rational {
  if self is :discount(rate, _) { whole(1).minus(rate.value()) } else { whole(1) }
}

// The share that's left after all the discounts from this index on.
pub spec fn Invoice.share_left(self, index: Int) -> Rational {
  decreases max(@entries.size - index, 0)

  entry = @entries.get(index) else return whole(1)
  @share_left(index + 1).times(entry.share_left())
}

// How far the entry's error raised the running total. For a balance brought forward, that includes
// the error in the earlier invoice's written balance.
pub spec fn Entry.slip(self, running: Int, money: Ladder) -> Rational {
  opaque
  if self is :brought_forward(earlier, ..) {
    return whole(@written_value()).minus(earlier.true_balance.value())
  }

  @error(running, money).times(whole(@sign(running)))
}

pub spec fn Effect.value(self) -> Rational {
  match self {
    :unchanged => whole(0)
    :raised(by) => with_fraction(by.amount, by.remainder)
    :lowered(by) => with_fraction(by.amount, by.remainder).negated()
  }
}

pub spec fn Effect.shows(self, shift: Rational, money: Ladder) -> Bool {
  if @value() != shift { return false }
  if self is :raised(by) | :lowered(by) {
    shift != whole(0) and identical(by.amount.ladder, money)
  } else {
    true
  }
}

// Whether the figure is what this entry should have been written as.
pub spec fn ExactFigure.corrects(self, entry: Entry, running: Int, money: Ladder) -> Bool {
  exact = entry.exact(running, money)
  if entry.is_a_balance() { return @shows(exact, money) }
  identical(@amount.ladder, money) and @value() == exact and @direction is none
}

// How far the written balance is above the true one.
pub spec fn Report.error(self) -> Rational { @written_balance.value().minus(@true_balance.value()) }

// Whether it has a miscopy's two parts just when the entry is one, and each is right.
pub spec fn Finding.has_parts_of(
  self,
  entry: Entry,
  running: Int,
  share_left: Rational,
  money: Ladder,
) -> Bool {
  :brought_forward(earlier, ..) = entry else return @miscopy is none
  error = entry.error(running, money)
  miscopy = @miscopy else return error == whole(0)
  error != whole(0)
    and miscopy.own.shows(error.times(share_left), money)
    and miscopy.inherited.shows(earlier.error().times(share_left), money)
}

pub spec fn Finding.parts_add_up(self) -> Bool {
  miscopy = @miscopy else return true
  miscopy.own.value().plus(miscopy.inherited.value()) == @effect.value()
}

// Whether this is the right finding for the entry at this index.
pub spec fn Invoice.has_finding(self, index: Int, finding: Finding) -> Bool {
  opaque
  entry = @entries.get(index) else return false
  running = @running_total(index)
  finding.number == index + 1
    and entry.deserves(finding.judgment, entry.error(running, @ladder), running, @step_value())
    and finding.should_be.corrects(entry, running, @ladder)
    and finding.effect.shows(entry.slip(running, @ladder).times(@share_left(index + 1)), @ladder)
    and finding.has_parts_of(entry, running, @share_left(index + 1), @ladder)
}

pub spec fn sum_of_effects(findings: [Finding]) -> Rational {
  first = findings.first() else return whole(0)
  first.effect.value().plus(sum_of_effects(findings[1..]))
}

// Whether a buyer would have no cause to complain of the entry at this index: a total is just what
// was above it, a balance brought forward is just what the earlier invoice said, and anything else
// is exact, or is whole steps and less than one of them out. A discount is never rounded up past
// the running total.
pub spec fn Invoice.is_fair(self, index: Int) -> Bool {
  entry = @entries.get(index) else return false
  running = @running_total(index)
  if entry is :total(..) { return entry.written_value() == running }
  if entry is :brought_forward(earlier, ..) {
    return whole(entry.written_value()) == earlier.written_balance.value()
  }

  exact = entry.exact(running, @ladder)
  step = @step_value()
  whole(entry.written_value()) == exact
    or (step > 0
      and entry.written_value() % step == 0
      and entry.error(running, @ladder).is_within(step)
      and (entry is not :discount(..) or entry.written_value() <= max(running, -running)))
}

// Whether it's a balance brought forward that doesn't read as the earlier invoice's written balance
// does. Only a zero has no direction to get wrong.
pub spec fn Entry.is_miscopied(self) -> Bool {
  :brought_forward(earlier, direction, written) = self else return false
  original = earlier.written_balance
  written.value() != original.amount.value()
    or (written.value() != 0 and original.direction != direction)
}

// Whether it's a discount that carries the running total away from zero, or past it.
pub spec fn Entry.takes_off_more_than(self, running: Int) -> Bool {
  self is :discount(..) and not (min(running, 0) <= @running_after(running) <= max(running, 0))
}
