import mixedunits { Amount, Column }
import random
import ./model { nat, total_worth, worth }
import ./samples { any_amount, any_ladder, lsd, scots, sterling }

test "a column totals all its rows, or one page of them" {
  var column = Column(sterling())
  expect column.total().is_zero() and column.get(0) is none
  for _ in 0..1000 { column.push(lsd(0, 19, 11)) }
  expect column.total() == lsd(995, 16, 8)
  expect column.subtotal(100, 124) == lsd(23, 18, 0) and column.subtotal(7, 7).is_zero()
  expect column.get(-1) is none and column.get(1000) is none
}

test "a total can outgrow its rows' one word" {
  rows = each(2, 15, 16, 17, 32, 100)
  full = lsd((1 << 54) - 1, 19, 11)
  var column = Column(sterling())
  for _ in 0..rows { column.push(full) }
  expect worth(column.total()) == worth(full).mul(nat(rows))
}

test "a row from another ladder is refused" {
  var column = Column(sterling())
  expect column.push(scots().of(1, "£")) fails :different_ladders("sterling", "Scots")
  expect column.size() == 0
  expect sterling().total([lsd(1, 0, 0), scots().of(1, "£")]) fails :different_ladders(_, _)
  expect sterling().total([scots().of(1, "£")]) fails :different_ladders(_, _)
}

test "totals agree with the plain version" {
  var rng = random.new(each(0..200))
  ladder = any_ladder(edit rng)
  amounts = List<Amount>.filled_by(rng.below(70), _ => any_amount(edit rng, ladder))
  var column = Column(ladder)
  for amount in amounts { column.push(amount) }

  expect column.size() == amounts.size
  for row, amount in amounts { expect column.get(row) == amount }
  expect worth(column.total()) == total_worth(amounts)
  expect ladder.total(amounts) == column.total()

  end = rng.between(0, amounts.size)
  start = rng.between(0, end)
  expect worth(column.subtotal(start, end)) == total_worth(amounts[start..end])
}
