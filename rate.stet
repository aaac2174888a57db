part of mixedunits

// A price on one ladder for a quantity on another, such as £1 8s 0d a hundredweight.
pub type Rate {
  price_ladder: Ladder,
  quantity_ladder: Ladder,

  // These are the price and the quantity, each in its own smallest unit.
  numerator: Nat,
  denominator: Nat,
} where not denominator.is_zero()

// The price and the quantity that the rate was made from, each in its own smallest unit.
pub spec fn Rate.price_value(self) -> Int { @numerator.value() }
pub spec fn Rate.per_value(self) -> Int { @denominator.value() }

// Whether it prices quantities on the one ladder in amounts on the other.
pub spec fn Rate.is_between(self, quantities: Ladder, prices: Ladder) -> Bool {
  quantities.is_same_as(@quantity_ladder) and prices.is_same_as(@price_ladder)
}

// Makes the rate at which `per` costs `price`. They may be on the same ladder, as in a discount of
// a shilling in the pound.
pub fn Rate.new(price: Amount, per: Amount) -> Rate fails Refusal {
  claim succeeds == (per.value() > 0)
  claim if succeeds { result.is_between(per.ladder, price.ladder) }
  claim if succeeds {
    result.price_value() == price.value() and result.per_value() == per.value()
  }

  denominator = per.to_smallest()
  if denominator.is_zero() { fail :zero_divisor }
  Rate {
    price_ladder: price.ladder,
    quantity_ladder: per.ladder,
    numerator: price.to_smallest(),
    denominator,
  }
}

// An amount that's rounded down, and the part of one smallest unit that's left over.
pub data Valuation { amount: Amount, remainder: Fraction }

// Whether the amount and its remainder come to exactly `dividend / divisor` of the smallest unit.
pub spec fn Valuation.comes_to(self, dividend: Int, divisor: Int) -> Bool {
  @remainder.denominator() == divisor
    and @amount.value() * divisor + @remainder.numerator() == dividend
}

// Returns what a quantity costs at this rate.
pub fn Rate.price(self, quantity: Amount) -> Valuation fails Refusal {
  claim succeeds == @quantity_ladder.is_same_as(quantity.ladder)
  claim if succeeds { result.amount.ladder.is_same_as(@price_ladder) }
  claim if succeeds {
    result.comes_to(quantity.value() * @price_value(), @per_value())
  }

  claim never panics except ["deep recursion"]

  @quantity_ladder.check_amount(quantity)
  @price_matching(quantity)
}

// Like price, for a caller that has already compared the ladders.
fn Rate.price_matching(self, quantity: Amount) -> Valuation {
  proved require @quantity_ladder.is_same_as(quantity.ladder)
  claim identical(result.amount.ladder, @price_ladder)
  claim result.comes_to(quantity.value() * @price_value(), @per_value())

  if @price_short(quantity) is some(valuation) { return valuation }

  product = quantity.to_smallest().mul(@numerator)
  division = product.div_rem(@denominator) else panic("a rate's denominator isn't zero")
  Valuation {
    amount: @price_ladder.from_smallest(division.quotient),
    remainder: Fraction { terms: :long(division.remainder, @denominator) },
  }
}

// Returns none unless the quantity, the rate's terms and the answer each fit in a u64.
fn Rate.price_short(self, quantity: Amount) -> Valuation? {
  claim if result is some(valuation) {
    identical(valuation.amount.ladder, @price_ladder)
      and valuation.comes_to(quantity.value() * @price_value(), @per_value())
  }

  count = try quantity.short_count()
  numerator = try @numerator.to_u64()
  denominator = try @denominator.to_u64()
  high = count.mul_high(numerator)
  if high >= denominator { return none }

  (quotient, remainder) = high.div_wide(count *% numerator, denominator)
  Valuation {
    amount: @price_ladder.from_short_count(quotient),
    remainder: Fraction { terms: :short(remainder, denominator) },
  }
}

// A number that's at least 0 and less than 1.
pub type Fraction { terms: Terms }
  claim 0 <= @terms.numerator() < @terms.denominator()

// A numerator and a denominator. They aren't reduced until they're read, and short ones allocate
// nothing, since most remainders are only tested for zero.
type Terms = short(u64, u64) | long(Nat, Nat)

spec fn Terms.numerator(self) -> Int {
  match self {
    :short(above, _) => above
    :long(above, _) => above.value()
  }
}

spec fn Terms.denominator(self) -> Int {
  match self {
    :short(_, below) => below
    :long(_, below) => below.value()
  }
}

pub spec fn Fraction.numerator(self) -> Int { @terms.numerator() }
pub spec fn Fraction.denominator(self) -> Int { @terms.denominator() }

pub fn Fraction.is_zero(self) -> Bool {
  claim result == (@numerator() == 0)

  match @terms {
    :short(numerator, _) => numerator == 0
    :long(numerator, _) => numerator.is_zero()
  }
}

// Returns the numerator and the denominator, in lowest terms.
pub fn Fraction.lowest_terms(self) -> (Nat, Nat) {
  // Reducing a remainder doesn't change what it's worth.
  claim result.0.value() * @denominator() == @numerator() * result.1.value()
  claim result.0.value() < result.1.value()

  (numerator, denominator) = @long_terms()
  ratio.cancel(numerator, denominator)
}

fn Fraction.long_terms(self) -> (Nat, Nat) {
  match @terms {
    :short(above, below) => (Nat.from_u64(above), Nat.from_u64(below))
    :long(above, below) => (copy above, copy below)
  }
}

// Prints as "3/4" or "0".
Fraction is Shown {
  fn text(self) -> Text {
    (numerator, denominator) = @lowest_terms()
    if numerator.is_zero() { "0" } else { "{numerator}/{denominator}" }
  }
}
