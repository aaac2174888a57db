// Shows that the differences between running totals are the errors that the rules speak of.
part of mixedunits

proof fn Entry.slip_is(self, running: Int, money: Ladder) {
  require @fits(money)

  spec due = @exactly_after(whole(running), money)
  claim whole(@running_after(running)).minus(due) == @slip(running, money)
  claim self is :brought_forward(..)
    or @exact(running, money)
      == if self is :total(..) { due } else { due.minus(whole(running)).size() }

  exact = @exact(running, money)
  rational.identities(exact)
  rational.identities(@error(running, money))
  if self is :discount(rate, _) { discounting(running, @sign(running), rate.value()) }
  if self is :brought_forward(earlier, ..) {
    bringing_forward(running, @written_value(), earlier.true_balance.value())
  }

  if not @is_a_balance() { moving(running, @sign(running), @written_value(), exact) }
}

proof fn bringing_forward(running: Int, written: Int, balance: Rational) {
  claim whole(running + written).minus(whole(running).plus(balance))
    == whole(written).minus(balance)

  rational.adding_fractions(written, 1, running, 1)
  rational.shifting_a_difference(whole(written), balance, whole(running))
}

proof fn discounting(running: Int, sign: Int, rate: Rational) {
  require sign == if running >= 0 { -1 } else { 1 }
  claim whole(running).times(rate).negated()
    == whole(max(running, -running)).times(rate).times(whole(sign))

  size = max(running, -running)
  rate.is_its_terms()
  rational.multiplying_fractions(running, 1, rate.above, rate.below)
  rational.negating_a_fraction(running * rate.above, rate.below)
  rational.multiplying_fractions(size, 1, rate.above, rate.below)
  rational.multiplying_fractions(size * rate.above, rate.below, sign, 1)
}

proof fn moving(running: Int, sign: Int, written: Int, exact: Rational) {
  require sign == 1 or sign == -1, exact.above >= 0

  spec due = whole(running).plus(exact.times(whole(sign)))
  claim due.minus(whole(running)).size() == exact
  claim whole(running + sign * written).minus(due) == whole(written).minus(exact).times(whole(sign))

  (a, b) = (exact.above, exact.below)
  exact.is_its_terms()
  rational.multiplying_fractions(a, b, sign, 1)
  rational.adding_fractions(running, 1, a * sign, b)
  rational.subtracting_fractions(running * b + a * sign, b, running, 1)
  rational.reading_a_fraction(a * sign, b)
  rational.subtracting_fractions(running + sign * written, 1, running * b + a * sign, b)
  rational.subtracting_fractions(written, 1, a, b)
  rational.multiplying_fractions(written * b - a, b, sign, 1)
}

// A balance brought forward is judged by its miscopy, which is a whole number.
proof fn Entry.miscopy_is(self, running: Int, money: Ladder) {
  require self is :brought_forward(..)

  spec original = @exact(running, money)
  claim whole(@running_after(running)).minus(whole(running)).minus(original)
    == @error(running, money)
  claim @error(running, money).below == 1

  original.is_its_terms()
  rational.subtracting_fractions(@running_after(running), 1, running, 1)
  rational.subtracting_fractions(@written_value(), 1, original.above, 1)
  rational.whole_numbers(@written_value() - original.above)
}

// Any other entry is judged by its error's size, and so can be by its slip.
proof fn Entry.slip_decides(self, running: Int, step: Int, money: Ladder) {
  require self is not :brought_forward(..)
  claim every judgment: Judgment {
    @deserves(judgment, @slip(running, money), running, step)
      == @deserves(judgment, @error(running, money), running, step)
  }

  claim if self is :total(..) { @slip(running, money).below == 1 }

  error = @error(running, money)
  rational.identities(error)
  rational.bounding_a_fraction(-error.above, error.below, step)
  rational.subtracting_fractions(@written_value(), 1, running, 1)
  rational.whole_numbers(@written_value() - running)
}

proof fn has_no_remainder(amount: Amount, remainder: Fraction, number: Rational) {
  require with_fraction(amount, remainder) == number.size(), number.below == 1
  claim amount.value() == number.size().above

  number.is_its_terms()
  rational.reading_a_fraction(number.above, 1)
  rational.whole_numbers(max(number.above, -number.above))
  scaling_keeps_order(amount.value(), number.size().above, remainder.denominator())
}

proof fn Amount.is_whole_in(self, unit: Int) {
  spec last = @ladder.definition.bases.size

  require 0 <= unit <= last, every smaller in unit + 1..=last { @figure(smaller) == 0 }
  decreases last - unit

  claim @value() == @count_of(unit) * @ladder.unit_worth(unit)

  if unit < last {
    @is_whole_in(unit + 1)
    @dividing_out_a_place(unit + 1)
  }
}

proof fn Amount.names_its_unit(self, unit: Int) {
  spec last = @ladder.definition.bases.size

  require 0 <= unit <= last, every smaller in unit + 1..=last { @figure(smaller) == 0 }
  require unit == 0 or @figure(unit) != 0

  claim @ladder.is_smallest_unit_in(@value(), @ladder.symbols()[unit])

  worth = @ladder.unit_worth(unit)
  @is_whole_in(unit)
  if unit > 0 {
    scaling_keeps_order(@figure(unit), @ladder.definition.bases[unit - 1], worth)
  }
}
