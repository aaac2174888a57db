// The plain version that the package is compared with. It knows nothing of words or biases, and
// works on an amount's places as one large number.
import big { Nat }
import mixedunits { Amount, Valuation }

pub fn nat(n: Int) -> Nat { Nat.from_u64(u64(n)) }

// Returns what an amount's places are worth in the smallest unit, and expects each of them to be
// below its base. So every test that looks at a result checks that too.
pub fn worth(amount: Amount) -> Nat {
  bases = amount.ladder.bases()
  var count = amount.largest_place()
  for index, value in amount.smaller_places() {
    expect 0 <= value < bases[index]
    count = count.mul(nat(bases[index])).add(nat(value))
  }

  // This finds stray bits, which the places wouldn't show.
  expect amount == amount.ladder.from_smallest(count)
  count
}

// Expects an amount and its remainder to come to exactly `dividend / divisor` of the smallest unit.
pub fn expect_valuation(valuation: Valuation, dividend: Nat, divisor: Nat) {
  (numerator, denominator) = valuation.remainder.lowest_terms()
  expect numerator.compare(denominator) < 0 and numerator.gcd(denominator) == nat(1)
  expect valuation.remainder.is_zero() == numerator.is_zero()

  in_parts = worth(valuation.amount).mul(denominator).add(numerator)
  expect in_parts.mul(divisor) == dividend.mul(denominator)
}

pub fn total_worth(amounts: [Amount]) -> Nat {
  var total = Nat.zero()
  for amount in amounts { total = total.add(worth(amount)) }
  total
}
