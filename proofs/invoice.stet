// Shows that checking an invoice follows the rules in invoice_meaning.stet.
part of mixedunits

spec fn Change.is_that_of(self, entry: Entry, money: Ladder) -> Bool {
  opaque
  match entry {
    :charge(line) => self is :add(price) and price.value() == line.exact_price(money)
    :credit(line) => self is :add(price) and price.value() == line.exact_price(money).negated()
    :discount(..) => self is :scale(share) and share.value() == entry.share_left()
    :total(..) => self is :keep
    :brought_forward(earlier, ..) =>
      self is :add(balance) and balance.value() == earlier.true_balance.value()
  }
}

spec fn Change.after(self, balance: Rational) -> Rational {
  match self {
    :add(price) => balance.plus(price.value())
    :scale(share) => balance.times(share.value())
    :keep => balance
  }
}

proof fn Change.is_exact(self, entry: Entry, money: Ladder, balance: Rational) {
  require @is_that_of(entry, money)
  claim @after(balance) == entry.exactly_after(balance, money)

  if entry is :discount(rate, _) { taking_off(balance, rate.value()) }
}

proof fn taking_off(balance: Rational, rate: Rational) {
  claim balance.minus(balance.times(rate)) == balance.times(whole(1).minus(rate))

  rational.distributing(whole(1), rate.negated(), balance)
  rational.identities(balance)
  rational.regrouping_a_product(balance, rate, whole(-1))
}

proof fn Rate.what_it_leaves(self) {
  require @per_value() > 0
  claim whole(1).minus(@value()) == fraction(@per_value() - @price_value(), @per_value())

  rational.negating_a_fraction(@price_value(), @per_value())
  rational.adding_fractions(1, 1, -@price_value(), @per_value())
}
