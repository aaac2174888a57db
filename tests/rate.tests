import mixedunits { Rate, Valuation }
import random
import ./model { expect_valuation, nat, worth }
import ./samples { any_amount, any_ladder, lsd, scots, sterling, weight }

test "2cwt 1qr 14lb at £1 8s 0d a hundredweight comes out even" {
  rate = Rate(lsd(1, 8, 0), weight().of(1, "cwt"))
  Valuation { amount, remainder } = rate.price(weight().amount([2, 1, 14]))
  expect amount == lsd(3, 6, 6) and remainder.is_zero() and "{remainder}" == "0"
}

test "7lb at £1 5s 0d a hundredweight leaves three farthings" {
  rate = Rate(lsd(1, 5, 0), weight().of(1, "cwt"))
  Valuation { amount, remainder } = rate.price(weight().of(7, "lb"))
  expect amount == lsd(0, 1, 6) and "{remainder}" == "3/4"
}

test "a remainder too long for a word prints in lowest terms" {
  per = weight().from_smallest(nat(9).shl(64))
  remainder = Rate(lsd(0, 0, 6), per).price(weight().of(5, "lb")).remainder
  expect "{remainder}" == "5/27670116110564327424"
}

test "a common factor of any length is taken out of a remainder, and no more" {
  // Neighboring Fibonacci numbers have no factor in common, and take Euclid the most steps.
  var low = nat(1), high = nat(2)
  for _ in 0..each(0, 1, 40, 90, 91, 92, 500) { (low, high) = (high, low.add(high)) }

  common = nat(each(2, 15)).pow(each(0, 1, 16, 64, 200))
  rate = Rate(sterling().from_smallest(low.mul(common)), weight().from_smallest(high.mul(common)))
  expect rate.price(weight().of(1, "lb")).remainder.lowest_terms() == (low, high)
}

test "a rate can be a discount, or nothing at all" {
  expect Rate(lsd(0, 1, 0), lsd(1, 0, 0)).price(lsd(4, 10, 0)).amount == lsd(0, 4, 6)
  expect Rate(lsd(0, 0, 0), lsd(1, 0, 0)).price(lsd(4, 10, 0)).amount.is_zero()
}

test "a rate is for some quantity of one ladder" {
  expect Rate(lsd(1, 0, 0), weight().zero()) fails :zero_divisor
  rate = Rate(lsd(1, 0, 0), weight().of(1, "cwt"))
  expect rate.price(lsd(1, 0, 0)) fails :different_ladders("avoirdupois", "sterling")
  expect rate.price(scots().zero()) fails :different_ladders("avoirdupois", "Scots")
}

test "a price is exact on both sides of 2^64 of the smallest unit" {
  // With no offset, the answer is exactly 2^64 pence.
  (per, offset) = (each(1, 3, 112, 1 << 20), each(-1, 0, 1))
  pounds = (per << 32) + offset
  rate = Rate(sterling().of(1 << 32, "d"), weight().of(per, "lb"))
  expect_valuation(rate.price(weight().of(pounds, "lb")), nat(pounds).shl(32), nat(per))
}

test "the price and the remainder make up the exact price" {
  var rng = random.new(each(0..1000))
  (money, goods) = (any_ladder(edit rng, "money"), any_ladder(edit rng, "goods"))
  price = any_amount(edit rng, money)
  per = any_amount(edit rng, goods).plus(goods.from_smallest(nat(1)))
  quantity = any_amount(edit rng, goods)
  valuation = Rate(price, per).price(quantity)
  expect valuation.amount.ladder == money
  expect_valuation(valuation, worth(quantity).mul(worth(price)), worth(per))
}
