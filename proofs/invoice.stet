// Shows that checking an invoice follows the rules in invoice_meaning.stet.
part of mixedunits

spec fn Change.is_that_of(self, entry: Entry, money: Ladder) -> Bool {
  opaque
  match entry {
    :charge(line) => self is :add(price) and price.value() == line.exact_price(money)
    :credit(line) => self is :add(price) and price.value() == line.exact_price(money).negated()
    :discount(..) => self is :scale(share) and share.value() == entry.share_left()
    :total(..) => self is :keep
    :brought_forward(earlier, ..) =>
      self is :add(balance) and balance.value() == earlier.true_balance.value()
  }
}

// Whether it's what the invoice's first `count` entries give.
spec fn Tally.is_that_of(self, invoice: Invoice, count: Int) -> Bool {
  0 <= count <= invoice.entries.size
    and @changes.size == count
    and @running_totals.size == count + 1
    and @true_balance.value() == invoice.true_balance(count)
    and (every at, change in @changes { change.is_that_of(invoice.entries[at], invoice.ladder) })
    and (every at, total in @running_totals { total.value() == invoice.running_total(at) })
    and every reference: Text {
      invoice.times_counted(reference, count) == Int(@references.has(reference))
    }
}

spec fn Change.after(self, balance: Rational) -> Rational {
  match self {
    :add(price) => balance.plus(price.value())
    :scale(share) => balance.times(share.value())
    :keep => balance
  }
}

proof fn Change.is_exact(self, entry: Entry, money: Ladder, balance: Rational) {
  require @is_that_of(entry, money)
  claim @after(balance) == entry.exactly_after(balance, money)

  if entry is :discount(rate, _) { taking_off(balance, rate.value()) }
}

proof fn taking_off(balance: Rational, rate: Rational) {
  claim balance.minus(balance.times(rate)) == balance.times(whole(1).minus(rate))

  rational.distributing(whole(1), rate.negated(), balance)
  rational.identities(balance)
  rational.regrouping_a_product(balance, rate, whole(-1))
}

proof fn Rate.what_it_leaves(self) {
  require @per_value() > 0
  claim whole(1).minus(@value()) == fraction(@per_value() - @price_value(), @per_value())

  rational.negating_a_fraction(@price_value(), @per_value())
  rational.adding_fractions(1, 1, -@price_value(), @per_value())
}
