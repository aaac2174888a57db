// Exact fractions with a sign, in which an invoice is worked out. Callers never see one.
// fraction.stet says how they differ from the other two kinds.

import big { Integer, Nat }
import ./rational { Rational, fraction }

// It isn't always in lowest terms, since finding the common factor of two long numbers is slow.
// Sums and products cancel between their two sides, one of which is short in an invoice.
pub type Ratio { pub readonly numerator: Integer, pub readonly denominator: Nat }
  where not denominator.is_zero()

pub spec fn Ratio.value(self) -> Rational { fraction(@numerator.value(), @denominator.value()) }

pub fn Ratio.new(numerator: Nat, denominator: Nat) -> Ratio {
  require not denominator.is_zero()
  claim result.value() == fraction(numerator.value(), denominator.value())

  (above, below) = cancel(numerator, denominator)
  proof rational.fractions_are_equal(
    above.value(),
    below.value(),
    numerator.value(),
    denominator.value(),
  )
  Ratio { numerator: above.to_integer(), denominator: below }
}

pub fn Ratio.unreduced(numerator: Nat, denominator: Nat) -> Ratio {
  require not denominator.is_zero()
  claim result.value() == fraction(numerator.value(), denominator.value())

  Ratio { numerator: numerator.to_integer(), denominator }
}

pub fn Ratio.whole(take number: Integer) -> Ratio {
  claim result.value() == rational.whole((old number).value())

  Ratio { numerator: number, denominator: Nat.from_u64(1) }
}

pub fn Ratio.is_zero(self) -> Bool {
  claim result == (@value() == rational.whole(0))

  @numerator.is_zero()
}

pub fn Ratio.is_negative(self) -> Bool {
  claim result == (@value().above < 0)

  prove if @numerator.negative { not @numerator.magnitude.is_zero() }
  @numerator.negative
}

// Whether it's less than this far from zero, on either side.
pub fn Ratio.is_within(self, distance: Nat) -> Bool {
  claim result == @value().is_within(distance.value())

  proof rational.bounding_a_fraction(@numerator.value(), @denominator.value(), distance.value())
  @numerator.magnitude.compare(distance.mul(@denominator)) < 0
}

// The sum is over the least common denominator, so a long series of like terms stays short.
pub fn Ratio.plus(self, other: Ratio) -> Ratio {
  claim result.value() == @value().plus(other.value())

  (ours, theirs) = cancel(@denominator, other.denominator)
  proof rational.adding_over_less(
    @numerator.value(),
    @denominator.value(),
    other.numerator.value(),
    other.denominator.value(),
    ours.value(),
    theirs.value(),
  )
  Ratio {
    numerator: @numerator.mul(theirs.to_integer()).add(other.numerator.mul(ours.to_integer())),
    denominator: @denominator.mul(theirs),
  }
}

pub fn Ratio.minus(self, other: Ratio) -> Ratio {
  claim result.value() == @value().minus(other.value())

  @plus(other.negated())
}

pub fn Ratio.negated(self) -> Ratio {
  claim result.value() == @value().negated()

  proof rational.negating_a_fraction(@numerator.value(), @denominator.value())
  Ratio { numerator: @numerator.neg(), denominator: @denominator }
}

pub fn Ratio.times(self, other: Ratio) -> Ratio {
  claim result.value() == @value().times(other.value())

  (our_above, their_below) = cancel(@numerator.magnitude, other.denominator)
  (their_above, our_below) = cancel(other.numerator.magnitude, @denominator)
  negative = @numerator.negative != other.numerator.negative
  proof {
    (a, b) = (@numerator.value(), @denominator.value())
    (c, d) = (other.numerator.value(), other.denominator.value())
    ours = if @numerator.negative { -our_above.value() } else { our_above.value() }
    theirs = if other.numerator.negative { -their_above.value() } else { their_above.value() }
    rational.fractions_are_equal(ours, their_below.value(), a, d)
    rational.fractions_are_equal(theirs, our_below.value(), c, b)
    rational.multiplying_fractions(ours, their_below.value(), theirs, our_below.value())
    rational.multiplying_fractions(a, d, c, b)
    rational.multiplying_fractions(a, b, c, d)
  }

  Ratio {
    numerator: Integer.from_sign_and_magnitude(negative, our_above.mul(their_above)),
    denominator: our_below.mul(their_below),
  }
}

// Divides both numbers by their greatest common factor.
pub fn cancel(above: Nat, below: Nat) -> (Nat, Nat) {
  claim result.0.value() * below.value() == above.value() * result.1.value()
  claim (result.0.value() == 0) == (above.value() == 0)
  claim (result.1.value() == 0) == (below.value() == 0)

  common = above.gcd(below)
  (without_factor(above, common), without_factor(below, common))
}

// big's gcd isn't proved, so this checks that its answer is a factor.
fn without_factor(number: Nat, factor: Nat) -> Nat {
  claim factor.value() > 0 and result.value() * factor.value() == number.value()

  division = number.div_rem(factor) else panic("a denominator has no factor of zero")
  if not division.remainder.is_zero() { panic("a common divisor leaves no remainder") }
  division.quotient
}
