part of mixedunits

// Returns the amount taken `factor` times.
pub fn Amount.times(self, factor: Int) -> Amount fails Refusal {
  claim succeeds == (factor >= 0)
  claim if succeeds {
    identical(result.ladder, @ladder) and result.value() == @value() * factor
  }

  multiplier = u64.of(factor) else fail :negative
  if @short_count() is some(count) and count.checked_mul(multiplier) is some(product) {
    return @ladder.from_short_count(product)
  }

  @ladder.from_smallest(@to_smallest().mul(Nat.from_u64(multiplier)))
}

// The remainder is too small to give every share one more of the smallest unit.
pub data Shares { share: Amount, remainder: Amount }

// Divides the amount into equal shares.
pub fn Amount.divide(self, shares: Int) -> Shares fails Refusal {
  claim succeeds == (shares > 0)
  claim if succeeds {
    identical(result.share.ladder, @ladder) and identical(result.remainder.ladder, @ladder)
  }

  claim if succeeds {
    result.share.value() * shares + result.remainder.value() == @value()
  }

  claim if succeeds { result.remainder.value() < shares }
  claim never panics except ["deep recursion"]

  divisor = u64.of(shares) else fail :negative
  if divisor == 0 { fail :zero_divisor }
  if @short_count() is some(count) {
    return Shares {
      share: @ladder.from_short_count(count / divisor),
      remainder: @ladder.from_short_count(count % divisor),
    }
  }

  division = @to_smallest().div_rem(Nat.from_u64(divisor)) else panic("the divisor isn't zero")
  Shares {
    share: @ladder.from_smallest(division.quotient),
    remainder: @ladder.from_smallest(division.remainder),
  }
}

// The remainder is less than the divisor.
pub data Quotient { times: Nat, remainder: Amount }

// Returns how many times another amount on the same ladder goes into this one.
pub fn Amount.divide_by_amount(self, divisor: Amount) -> Quotient fails Refusal {
  claim succeeds == (@ladder.is_same_as(divisor.ladder) and divisor.value() > 0)
  claim if succeeds { identical(result.remainder.ladder, @ladder) }
  claim if succeeds {
    result.times.value() * divisor.value() + result.remainder.value() == @value()
  }

  claim if succeeds { result.remainder.value() < divisor.value() }

  @ladder.check_amount(divisor)
  division = @to_smallest().div_rem(divisor.to_smallest()) else fail :zero_divisor
  Quotient { times: division.quotient, remainder: @ladder.from_smallest(division.remainder) }
}
