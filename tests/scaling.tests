import mixedunits { Quotient, Shares }
import random
import ./model { nat, worth }
import ./samples { any_amount, any_ladder, any_up_to, lsd, scots }

test "a dozen volumes at 7s 6d" {
  expect lsd(0, 7, 6).times(12) == lsd(4, 10, 0)
  expect lsd(0, 7, 6).times(0) == lsd(0, 0, 0)
}

test "a pound among seven leaves twopence" {
  expect lsd(1, 0, 0).divide(7) == Shares { share: lsd(0, 2, 10), remainder: lsd(0, 0, 2) }
}

test "a remainder is carried into larger units too" {
  expect lsd(1, 0, 0).divide(241) == Shares { share: lsd(0, 0, 0), remainder: lsd(1, 0, 0) }
}

test "five pounds buys thirteen volumes at 7s 6d, with half a crown over" {
  expected = Quotient { times: nat(13), remainder: lsd(0, 2, 6) }
  expect lsd(5, 0, 0).divide_by_amount(lsd(0, 7, 6)) == expected
}

test "factors and divisors that make no sense are refused" {
  pound = lsd(1, 0, 0)
  expect pound.times(-1) fails :negative
  expect pound.divide(-1) fails :negative
  expect pound.divide(0) fails :zero_divisor
  expect pound.divide_by_amount(lsd(0, 0, 0)) fails :zero_divisor
  expect pound.divide_by_amount(scots().amount([1, 0, 0])) fails :different_ladders(_, _)
}

test "a product is exact on both sides of the end of a word" {
  pounds = each((1 << 54) - 1, 1 << 54, Int.max_value())
  expect lsd(1, 0, 0).times(pounds) == lsd(pounds, 0, 0)
}

test "products agree with the plain version" {
  var rng = random.new(each(0..1000))
  amount = any_amount(edit rng, any_ladder(edit rng))
  factor = any_up_to(edit rng, Int.max_value())
  expect worth(amount.times(factor)) == worth(amount).mul(nat(factor))
}

test "the shares and the remainder make up the whole" {
  var rng = random.new(each(0..1000))
  amount = any_amount(edit rng, any_ladder(edit rng))
  shares = 1 + any_up_to(edit rng, Int.max_value() - 1)
  Shares { share, remainder } = amount.divide(shares)
  expect worth(share).mul(nat(shares)).add(worth(remainder)) == worth(amount)
  expect worth(remainder).compare(nat(shares)) < 0
}

test "the divisors that fit and the remainder make up the whole" {
  var rng = random.new(each(0..500))
  ladder = any_ladder(edit rng)
  amount = any_amount(edit rng, ladder)
  divisor = any_amount(edit rng, ladder).plus(ladder.from_smallest(nat(1)))
  Quotient { times, remainder } = amount.divide_by_amount(divisor)
  expect times.mul(worth(divisor)).add(worth(remainder)) == worth(amount)
  expect worth(remainder).compare(worth(divisor)) < 0
}
