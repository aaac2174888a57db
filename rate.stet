part of mixedunits

// A price on one ladder for a quantity on another, such as £1 8s 0d a hundredweight.
pub type Rate {
  price_ladder: Ladder,
  quantity_ladder: Ladder,

  // These are the price and the quantity, each in its own smallest unit.
  numerator: Nat,
  denominator: Nat,
} where not denominator.is_zero()

// The price and the quantity that the rate was made from, each in its own smallest unit.
pub spec fn Rate.price_value(self) -> Int { @numerator.value() }
pub spec fn Rate.per_value(self) -> Int { @denominator.value() }

// Whether it prices quantities on the one ladder in amounts on the other.
pub spec fn Rate.is_between(self, quantities: Ladder, prices: Ladder) -> Bool {
  quantities.is_same_as(@quantity_ladder) and prices.is_same_as(@price_ladder)
}

// Makes the rate at which `per` costs `price`. They may be on the same ladder, as in a discount of
// a shilling in the pound.
pub fn Rate.new(price: Amount, per: Amount) -> Rate fails Refusal {
  claim succeeds == (per.value() > 0)
  claim if succeeds { result.is_between(per.ladder, price.ladder) }
  claim if succeeds {
    result.price_value() == price.value() and result.per_value() == per.value()
  }

  denominator = per.to_smallest()
  if denominator.is_zero() { fail :zero_divisor }
  Rate {
    price_ladder: price.ladder,
    quantity_ladder: per.ladder,
    numerator: price.to_smallest(),
    denominator,
  }
}

// Returns what a quantity costs at this rate.
pub fn Rate.price(self, quantity: Amount) -> Valuation fails Refusal {
  claim succeeds == @quantity_ladder.is_same_as(quantity.ladder)
  claim if succeeds { result.amount.ladder.is_same_as(@price_ladder) }
  claim if succeeds {
    result.comes_to(quantity.value() * @price_value(), @per_value())
  }

  claim never panics except ["deep recursion"]

  @quantity_ladder.check_amount(quantity)
  @price_matching(quantity)
}

// Like price, for a caller that has already compared the ladders.
fn Rate.price_matching(self, quantity: Amount) -> Valuation {
  proved require @quantity_ladder.is_same_as(quantity.ladder)
  claim identical(result.amount.ladder, @price_ladder)
  claim result.comes_to(quantity.value() * @price_value(), @per_value())

  if @price_short(quantity) is some(valuation) { return valuation }
  @price_ladder.valuation(quantity.to_smallest().mul(@numerator), @denominator)
}

// Returns none unless the quantity, the rate's terms and the answer each fit in a u64.
fn Rate.price_short(self, quantity: Amount) -> Valuation? {
  claim if result is some(valuation) {
    identical(valuation.amount.ladder, @price_ladder)
      and valuation.comes_to(quantity.value() * @price_value(), @per_value())
  }

  count = try quantity.short_count()
  numerator = try @numerator.to_u64()
  denominator = try @denominator.to_u64()
  high = count.mul_high(numerator)
  if high >= denominator { return none }
  @price_ladder.short_valuation(high, count *% numerator, denominator)
}
