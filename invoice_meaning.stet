// An invoice's rules, as the claims state them. They share no code with the check itself. Money is
// counted in the smallest unit, and is negative when it's in the buyer's favor.
part of mixedunits

pub type Rational = rational.Rational

pub spec fn Rate.value(self) -> Rational { fraction(@price_value(), @per_value()) }

pub spec fn Line.price_ladder(self) -> Ladder {
  match @pricing {
    :plain => @written.ladder
    :count(_, each) => each.ladder
    :quantity(_, rate) => rate.price_ladder
  }
}

// Whether the line can be priced on this ladder.
pub spec fn Line.fits(self, money: Ladder) -> Bool {
  if @pricing is :count(count, _) and count < 0 { return false }
  if @pricing is :quantity(quantity, rate)
      and not quantity.ladder.is_same_as(rate.quantity_ladder) {
    return false
  }

  conversion = @conversion else return @price_ladder().is_same_as(money)
  conversion.joins(@price_ladder(), money)
}

pub spec fn Entry.fits(self, money: Ladder) -> Bool {
  opaque
  match self {
    :charge(line) | :credit(line) => line.written.ladder.is_same_as(money) and line.fits(money)
    :discount(rate, written) => written.ladder.is_same_as(money)
      and rate.is_between(money, money)
      and rate.price_value() <= rate.per_value()
    :total(_, written) => written.ladder.is_same_as(money)
  }
}

pub spec fn Invoice.step_value(self) -> Int {
  if @step is some(step) { step.value() } else { 1 }
}

pub spec fn Invoice.step_fits(self) -> Bool {
  if @step is some(step) { step.ladder.is_same_as(@ladder) and step.value() > 0 } else { true }
}

// Whether all of the first `count` entries fit.
pub spec fn Invoice.fits_up_to(self, count: Int) -> Bool {
  count <= @entries.size and every index in 0..count { @entries[index].fits(@ladder) }
}

pub spec fn Line.exact_price(self, money: Ladder) -> Rational {
  opaque
  price = match @pricing {
    :plain => whole(@written.value())
    :count(count, each) => whole(each.value()).times(whole(count))
    :quantity(quantity, rate) => whole(quantity.value()).times(rate.value())
  }

  conversion = @conversion else return price
  price.times(fraction(conversion.declared_on(money), conversion.declared_on(@price_ladder())))
}

// What the clerk wrote. Only a total can be negative.
pub spec fn Entry.written_value(self) -> Int {
  match self {
    :charge(line) | :credit(line) => line.written.value()
    :discount(_, written) | :total(:owed, written) => written.value()
    :total(:in_favor, written) => -written.value()
  }
}

// It's -1 for an entry that counts as a credit on this running total, and otherwise 1.
pub spec fn Entry.sign(self, running: Int) -> Int {
  if self is :credit(_) or (self is :discount(..) and running >= 0) { -1 } else { 1 }
}

pub spec fn Entry.running_after(self, running: Int) -> Int {
  if self is :total(..) { @written_value() } else { running + @sign(running) * @written_value() }
}

// The clerk's running total after the first `count` entries.
pub spec fn Invoice.running_total(self, count: Int) -> Int {
  decreases max(count, 0)

  entry = @entries.get(count - 1) else return 0
  entry.running_after(@running_total(count - 1))
}

// What the entry makes of a balance, with no slip and no rounding.
pub spec fn Entry.exactly_after(self, balance: Rational, money: Ladder) -> Rational {
  opaque
  match self {
    :charge(line) => balance.plus(line.exact_price(money))
    :credit(line) => balance.minus(line.exact_price(money))
    :discount(rate, _) => balance.minus(balance.times(rate.value()))
    :total(..) => balance
  }
}

// What the first `count` entries truly come to.
pub spec fn Invoice.true_balance(self, count: Int) -> Rational {
  decreases max(count, 0)

  entry = @entries.get(count - 1) else return whole(0)
  entry.exactly_after(@true_balance(count - 1), @ladder)
}

pub spec fn with_fraction(amount: Amount, remainder: Fraction) -> Rational {
  fraction(
    amount.value() * remainder.denominator() + remainder.numerator(),
    remainder.denominator(),
  )
}

pub spec fn ExactFigure.value(self) -> Rational {
  size = with_fraction(@amount, @remainder)
  if @direction is some(:in_favor) { size.negated() } else { size }
}

// Whether the figure shows this balance, with a direction unless it's zero.
pub spec fn ExactFigure.shows(self, balance: Rational, money: Ladder) -> Bool {
  identical(@amount.ladder, money)
    and @value() == balance
    and (@direction is none) == (balance == whole(0))
}
