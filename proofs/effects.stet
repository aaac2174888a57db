// Shows what follows once each entry has the right finding: that the effects add up, as do a
// miscopy's two parts, and that only a fair invoice passes. A fair one has no miscopy, and no
// discount of more than the running total.
part of mixedunits

// Gathers the lemmas below, for `Invoice.check`.
proof fn Invoice.making_a_sound_report(self, findings: [Finding]) {
  spec count = @entries.size

  require @fits_up_to(count), findings.size == count
  require every at, finding in findings { @has_finding(at, finding) }

  claim sum_of_effects(findings) == @gap(count) by { @effects_add_up(findings, 0) }
  claim every index in 0..count { findings[index].parts_add_up() } by {
    @splitting_an_effect(index, findings[index])
  }

  claim every index in 0..count {
    (findings[index].judgment is :right | :rounded) == @is_fair(index)
  } by {
    @judging_fairly(index, findings[index])
  }

  claim every index in 0..count {
    if @is_fair(index) { not @entries[index].is_miscopied() }
  } by {
    @entries[index].copying_faithfully()
  }

  claim every index in 0..count {
    if @is_fair(index) {
      not @entries[index].takes_off_more_than(@running_total(index))
    }
  } by {
    @entries[index].discounting_exactly(@running_total(index), @ladder)
  }
}

// How far the clerk is from the truth, after the first `count` entries.
spec fn Invoice.gap(self, count: Int) -> Rational {
  whole(@running_total(count)).minus(@true_balance(count))
}

// An entry discounts the gap, if it's a discount, and then adds its own slip.
proof fn Invoice.widening_the_gap(self, index: Int) {
  require 0 <= index < @entries.size, @entries[index].fits(@ladder)

  spec entry = @entries[index]
  spec running = @running_total(index)
  claim @gap(index + 1) == @gap(index).times(entry.share_left()).plus(entry.slip(running, @ladder))

  entry.slip_is(running, @ladder)
  entry.keeps_a_difference(whole(running), @true_balance(index), @ladder)
  rational.going_by_way_of(
    whole(@running_total(index + 1)),
    entry.exactly_after(whole(running), @ladder),
    @true_balance(index + 1),
  )
}

proof fn Entry.keeps_a_difference(self, x: Rational, y: Rational, money: Ladder) {
  claim @exactly_after(x, money).minus(@exactly_after(y, money)) == x.minus(y).times(@share_left())

  rational.identities(x.minus(y))
  match self {
    :charge(line) => rational.shifting_a_difference(x, y, line.exact_price(money))
    :credit(line) => rational.shifting_a_difference(x, y, line.exact_price(money).negated())
    :discount(rate, _) => {
      taking_off(x, rate.value())
      taking_off(y, rate.value())
      rational.scaling_a_difference(x, y, @share_left())
    }
    :total(..) => {}
    :brought_forward(earlier, ..) =>
      rational.shifting_a_difference(x, y, earlier.true_balance.value())
  }
}

// What's left of the gap at any entry, and the effects from there on, make up the final gap.
proof fn Invoice.effects_add_up(self, findings: [Finding], index: Int) {
  require @fits_up_to(@entries.size), findings.size == @entries.size, 0 <= index <= findings.size
  require every at, finding in findings { @has_finding(at, finding) }
  decreases findings.size - index

  claim @gap(index).times(@share_left(index)).plus(sum_of_effects(findings[index..]))
    == @gap(findings.size)
  claim if index == 0 { sum_of_effects(findings) == @gap(findings.size) }

  if index == findings.size {
    rational.identities(@gap(index))
  } else {
    entry = @entries[index]
    (own, below) = (entry.share_left(), @share_left(index + 1))
    slip = entry.slip(@running_total(index), @ladder)
    rest = sum_of_effects(findings[index + 1..])
    prove @has_finding(index, findings[index])
    prove sum_of_effects(findings[index..]) == slip.times(below).plus(rest)
    @effects_add_up(findings, index + 1)
    @widening_the_gap(index)
    rational.distributing(@gap(index).times(own), slip, below)
    rational.regrouping_a_product(@gap(index), own, below)
    rational.commuting(own, below)
    rational.regrouping_a_sum(@gap(index).times(@share_left(index)), slip.times(below), rest)
  }

  if index == 0 {
    rational.identities(whole(0))
    rational.identities(@share_left(0))
    rational.identities(sum_of_effects(findings))
  }
}

// A copy is as far from the true balance as from the written one, plus the gap between those two.
proof fn Invoice.splitting_an_effect(self, index: Int, finding: Finding) {
  require @has_finding(index, finding)
  claim finding.parts_add_up()

  entry = @entries[index]
  :brought_forward(earlier, ..) = entry else return
  error = entry.error(@running_total(index), @ladder)
  rational.going_by_way_of(
    whole(entry.written_value()),
    earlier.written_balance.value(),
    earlier.true_balance.value(),
  )
  rational.commuting(error, earlier.error())
  rational.distributing(error, earlier.error(), @share_left(index + 1))
}

proof fn Invoice.judging_fairly(self, index: Int, finding: Finding) {
  require @has_finding(index, finding)
  claim (finding.judgment is :right | :rounded) == @is_fair(index)

  (entry, running) = (@entries[index], @running_total(index))
  rational.having_no_difference(whole(entry.written_value()), entry.exact(running, @ladder))
  rational.whole_numbers(entry.written_value())
}

// A copy that's worth the same as the earlier balance has its amount and its direction.
proof fn Entry.copying_faithfully(self) {
  claim if self is :brought_forward(earlier, ..)
      and whole(@written_value()) == earlier.written_balance.value() {
    not @is_miscopied()
  }

  :brought_forward(earlier, ..) = self else return
  original = earlier.written_balance
  if whole(@written_value()) != original.value() { return }
  (above, below) = (
    original.amount.value() * original.remainder.denominator() + original.remainder.numerator(),
    original.remainder.denominator(),
  )
  rational.negating_a_fraction(above, below)
  rational.reading_a_fraction(-above, below)
  has_no_remainder(original.amount, original.remainder, original.value())
  rational.whole_numbers(max(@written_value(), -@written_value()))
}

// A rate is at most the whole, so an exact discount is at most the running total.
proof fn Entry.discounting_exactly(self, running: Int, money: Ladder) {
  require @fits(money)

  spec size = max(running, -running)
  claim if self is :discount(..) and whole(@written_value()) == @exact(running, money) {
    @written_value() <= size
  }

  :discount(rate, _) = self else return
  rational.multiplying_fractions(size, 1, rate.price_value(), rate.per_value())
  rational.whole_numbers(@written_value())
  scaling_keeps_order(@written_value(), size, rate.per_value())
}
