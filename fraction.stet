// The package has three kinds of fraction:
// - A Fraction, here, is what callers see. It's the part of one smallest unit that's left over
//   beside an amount, in a price, a conversion or a report. It has no arithmetic.
// - A Ratio (ratio.stet) has any size and a sign. An invoice is worked out in them, and callers
//   never see one. exact.stet has the ways in and out.
// - A Rational (rational.stet) is only for claims, and isn't built. It says what the other two are
//   worth, so it must share no arithmetic with them.
part of mixedunits

// A number that's at least 0 and less than 1.
pub type Fraction { terms: Terms }
  claim 0 <= @terms.numerator() < @terms.denominator()

// A numerator and a denominator. They aren't reduced until they're read, and short ones allocate
// nothing, since most remainders are only tested for zero.
type Terms = short(u64, u64) | long(Nat, Nat)

spec fn Terms.numerator(self) -> Int {
  match self {
    :short(above, _) => above
    :long(above, _) => above.value()
  }
}

spec fn Terms.denominator(self) -> Int {
  match self {
    :short(_, below) => below
    :long(_, below) => below.value()
  }
}

pub spec fn Fraction.numerator(self) -> Int { @terms.numerator() }
pub spec fn Fraction.denominator(self) -> Int { @terms.denominator() }

pub fn Fraction.is_zero(self) -> Bool {
  claim result == (@numerator() == 0)

  match @terms {
    :short(numerator, _) => numerator == 0
    :long(numerator, _) => numerator.is_zero()
  }
}

// Returns the numerator and the denominator, in lowest terms.
pub fn Fraction.lowest_terms(self) -> (Nat, Nat) {
  // Reducing a remainder doesn't change what it's worth.
  claim result.0.value() * @denominator() == @numerator() * result.1.value()
  claim result.0.value() < result.1.value()

  (numerator, denominator) = @long_terms()
  ratio.cancel(numerator, denominator)
}

fn Fraction.long_terms(self) -> (Nat, Nat) {
  match @terms {
    :short(above, below) => (Nat.from_u64(above), Nat.from_u64(below))
    :long(above, below) => (copy above, copy below)
  }
}

// Prints as "3/4" or "0".
Fraction is Shown {
  fn text(self) -> Text {
    (numerator, denominator) = @lowest_terms()
    if numerator.is_zero() { "0" } else { "{numerator}/{denominator}" }
  }
}

// An amount that's rounded down, and the part of one smallest unit that's left over.
pub data Valuation { amount: Amount, remainder: Fraction }

// Whether the amount and its remainder come to exactly `dividend / divisor` of the smallest unit.
pub spec fn Valuation.comes_to(self, dividend: Int, divisor: Int) -> Bool {
  @remainder.denominator() == divisor
    and @amount.value() * divisor + @remainder.numerator() == dividend
}

// Returns `dividend / divisor` of the smallest unit.
fn Ladder.valuation(self, dividend: Nat, divisor: Nat) -> Valuation {
  proved require divisor.value() > 0
  claim identical(result.amount.ladder, self) and result.comes_to(dividend.value(), divisor.value())

  division = dividend.div_rem(divisor) else panic("a denominator isn't zero")
  Valuation {
    amount: @from_smallest(division.quotient),
    remainder: Fraction { terms: :long(division.remainder, divisor) },
  }
}

// Like valuation, for a dividend of two words whose quotient fits in one.
fn Ladder.short_valuation(self, high: u64, low: u64, divisor: u64) -> Valuation {
  proved require high < divisor

  (quotient, remainder) = high.div_wide(low, divisor)
  Valuation {
    amount: @from_short_count(quotient),
    remainder: Fraction { terms: :short(remainder, divisor) },
  }
}
