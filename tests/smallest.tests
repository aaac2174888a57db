import random
import ./model { nat, worth }
import ./samples { any_amount, any_count, any_ladder, lsd, sterling, weight }

test "£3 4s 6d is 774 pence" {
  expect lsd(3, 4, 6).to_smallest() == nat(774)
  expect sterling().from_smallest(nat(774)) == lsd(3, 4, 6)
}

test "a count of one unit is carried into the larger ones" {
  expect sterling().of(25, "s") == lsd(1, 5, 0) and sterling().of(18, "d") == lsd(0, 1, 6)
  expect sterling().of(7, "£") == lsd(7, 0, 0)
  expect weight().of(113, "lb").places() == [1, 0, 1]
  expect sterling().of(1, "lb") fails :unknown_symbol("lb")
  expect sterling().of(-1, "s") fails :negative
}

test "the largest place can outgrow an Int" {
  amount = sterling().from_smallest(nat(240).shl(63).add(nat(13)))
  expect "{amount}" == "£9223372036854775808 1s 1d"
  expect amount.places() fails :too_large_for_int
}

test "converting to the smallest unit and back changes nothing" {
  var rng = random.new(each(0..500))
  ladder = any_ladder(edit rng)
  amount = any_amount(edit rng, ladder)
  expect amount.to_smallest() == worth(amount)
  expect ladder.from_smallest(amount.to_smallest()) == amount

  count = any_count(edit rng)
  expect worth(ladder.from_smallest(count)) == count
}
