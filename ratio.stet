// Exact fractions with a sign, in which an invoice is worked out. Callers never see one.

import big { Integer, Nat }

// It isn't always in lowest terms, since finding the common factor of two long numbers is slow.
// Sums and products cancel between their two sides, one of which is short in an invoice.
pub type Ratio { pub readonly numerator: Integer, pub readonly denominator: Nat }
  where not denominator.is_zero()

pub fn Ratio.new(numerator: Nat, denominator: Nat) -> Ratio {
  require not denominator.is_zero()

  (above, below) = cancel(numerator, denominator)
  Ratio { numerator: above.to_integer(), denominator: below }
}

pub fn Ratio.whole(take number: Integer) -> Ratio {
  Ratio { numerator: number, denominator: Nat.from_u64(1) }
}

pub fn Ratio.is_zero(self) -> Bool { @numerator.is_zero() }

pub fn Ratio.is_negative(self) -> Bool { @numerator.negative }

// Whether it's less than this far from zero, on either side.
pub fn Ratio.is_within(self, distance: Nat) -> Bool {
  @numerator.magnitude.compare(distance.mul(@denominator)) < 0
}

// The sum is over the least common denominator, so a long series of like terms stays short.
pub fn Ratio.plus(self, other: Ratio) -> Ratio {
  (ours, theirs) = cancel(@denominator, other.denominator)
  Ratio {
    numerator: @numerator.mul(theirs.to_integer()).add(other.numerator.mul(ours.to_integer())),
    denominator: @denominator.mul(theirs),
  }
}

pub fn Ratio.minus(self, other: Ratio) -> Ratio { @plus(other.negated()) }

pub fn Ratio.negated(self) -> Ratio {
  Ratio { numerator: @numerator.neg(), denominator: @denominator }
}

pub fn Ratio.times(self, other: Ratio) -> Ratio {
  (our_above, their_below) = cancel(@numerator.magnitude, other.denominator)
  (their_above, our_below) = cancel(other.numerator.magnitude, @denominator)
  negative = @numerator.negative != other.numerator.negative
  Ratio {
    numerator: Integer.from_sign_and_magnitude(negative, our_above.mul(their_above)),
    denominator: our_below.mul(their_below),
  }
}

// Divides both numbers by their greatest common factor.
pub fn cancel(above: Nat, below: Nat) -> (Nat, Nat) {
  common = above.gcd(below)
  (without_factor(above, common), without_factor(below, common))
}

// big's gcd isn't proved, so this checks that its answer is a factor.
fn without_factor(number: Nat, factor: Nat) -> Nat {
  claim factor.value() > 0 and result.value() * factor.value() == number.value()

  division = number.div_rem(factor) else panic("a denominator has no factor of zero")
  if not division.remainder.is_zero() { panic("a common divisor leaves no remainder") }
  division.quotient
}
