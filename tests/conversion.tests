import mixedunits { Conversion, Ladder, Valuation }
import random
import ./model { expect_valuation, nat, worth }
import ./samples { any_amount, any_ladder, farthings, lsd, scots, twelve_to_one, weight }

test "guineas convert to pounds and back" {
  guineas = Ladder("guineas", "gn", [("s", 21), ("d", 12)])
  conversion = Conversion(guineas.of(1, "gn"), lsd(1, 1, 0))
  expect conversion.convert(guineas.of(5, "gn")).amount == lsd(5, 5, 0)
  expect conversion.convert(lsd(5, 0, 0)).amount == guineas.amount([4, 16, 0])
}

test "pounds Scots are added to sterling once a conversion is declared" {
  other = scots().amount([6, 1, 8])
  Valuation { amount, remainder } = lsd(1, 0, 0).plus_converted(other, twelve_to_one())
  expect amount == lsd(1, 10, 1) and "{remainder}" == "2/3"
  expect other.plus_converted(lsd(1, 0, 0), twelve_to_one()).amount == scots().amount([18, 1, 8])
}

test "a conversion joins its own two ladders, and no others" {
  amounts = [lsd(1, 0, 0), scots().of(1, "£"), weight().of(1, "lb")]
  (i, j) = (each(0..3), each(0..3))
  if (i, j) is (0, 1) | (1, 0) { return }
  expect amounts[i].plus_converted(amounts[j], twelve_to_one()) fails :different_ladders(_, _)
}

test "adding sterling to sterling doesn't blame an amount in Scots that isn't there" {
  pound = lsd(1, 0, 0)
  expect pound.plus_converted(pound, twelve_to_one()) fails :different_ladders("Scots", "sterling")
}

test "sterling without farthings is told that the conversion is for another sterling" {
  conversion = twelve_to_one(english: farthings())
  refusal = "{conversion.convert(lsd(1, 0, 0)).amount}" catch e { "{e}" }
  expect refusal == "two ladders called sterling have different symbols or bases"
}

test "a conversion that makes no sense is refused" {
  expect Conversion(lsd(0, 1, 0), lsd(0, 2, 0)) fails :same_ladder
  expect Conversion(lsd(0, 0, 0), scots().of(1, "£")) fails :zero_divisor
  expect Conversion(lsd(1, 0, 0), scots().zero()) fails :zero_divisor
}

test "nothing is lost in adding across a conversion, in either direction" {
  var rng = random.new(each(0..300))
  (home, foreign) = (any_ladder(edit rng, "home"), any_ladder(edit rng, "foreign"))
  ours = any_amount(edit rng, home).plus(home.from_smallest(nat(1)))
  theirs = any_amount(edit rng, foreign).plus(foreign.from_smallest(nat(1)))
  (a, b) = (any_amount(edit rng, home), any_amount(edit rng, foreign))
  exact = worth(a).mul(worth(theirs)).add(worth(b).mul(worth(ours)))
  for conversion in [Conversion(ours, theirs), Conversion(theirs, ours)] {
    expect_valuation(a.plus_converted(b, conversion), exact, worth(theirs))
    expect_valuation(b.plus_converted(a, conversion), exact, worth(ours))
  }
}
