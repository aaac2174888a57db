import mixedunits { Ladder }
import random
import ./model { nat, worth }
import ./samples { any_amount, any_ladder, lsd, scots, sterling }

test "a penny carries all the way to the pounds, and borrows all the way back" {
  expect lsd(9, 19, 11).plus(lsd(0, 0, 1)) == lsd(10, 0, 0)
  expect lsd(10, 0, 0).minus(lsd(0, 0, 1)) == lsd(9, 19, 11)
}

test "a carry out of the last word starts another" {
  full = lsd((1 << 54) - 1, 19, 11)
  expect full.plus(lsd(0, 0, 1)) == lsd(1 << 54, 0, 0)
  expect lsd(1 << 54, 0, 0).minus(lsd(0, 0, 1)) == full
}

test "a carry runs through every word of a long ladder" {
  var rng = random.new(each(0..200))
  ladder = any_ladder(edit rng)
  full = ladder.amount([0] + ladder.bases().map(base => base - 1))
  (least, one) = (ladder.from_smallest(nat(1)), ladder.of(1, "top"))
  expect full.plus(least) == one and least.plus(full) == one and one.minus(least) == full
}

test "pounds Scots don't mix with pounds sterling" {
  var total = lsd(2, 0, 0)
  other = scots().amount([1, 0, 0])
  expect total.plus(other) fails :different_ladders("sterling", "Scots")
  expect total.minus(other) fails :different_ladders("sterling", "Scots")
  expect total.compare(other) fails :different_ladders("sterling", "Scots")
  expect total.add(other) fails :different_ladders("sterling", "Scots")
  expect sterling().zero().plus(scots().zero()) fails :different_ladders(_, _)
  expect total == lsd(2, 0, 0)
}

test "ladders that differ only in a smaller unit's symbol don't mix" {
  other = Ladder("sterling", "£", [("s", 20), ("p", 12)]).amount([1, 0, 0])
  expect lsd(2, 0, 0).plus(other) fails :different_ladders("sterling", "sterling")
}

test "sums, differences and comparisons agree with the plain version" {
  var rng = random.new(each(0..1000))
  ladder = any_ladder(edit rng)
  (a, b) = (any_amount(edit rng, ladder), any_amount(edit rng, ladder))
  expect worth(a.plus(b)) == worth(a).add(worth(b))
  expect a.plus(b).minus(b) == a and a.minus(a) == ladder.zero()
  expect a.compare(b) == worth(a).compare(worth(b)) and a.compare(a) == 0
  if worth(a).checked_sub(worth(b)) is some(difference) {
    expect worth(a.minus(b)) == difference
  } else {
    expect a.minus(b) fails :negative
  }
}
