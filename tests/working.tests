import mixedunits { Amount, Ladder, Step, Verdict, Working }
import random
import ./model { nat, total_worth, worth }
import ./samples { any_amount, any_ladder, lsd, scots, sterling }

fn three_rows() -> Working {
  sterling().working([lsd(3, 14, 6), lsd(0, 19, 11), lsd(12, 10, 9)])
}

test "the pence are worked first, and then the shillings" {
  expect three_rows().steps == [
    Step { symbol: "d", carried_in: 0, sum: 26, written: 2, carried_out: 2 },
    Step { symbol: "s", carried_in: 2, sum: 45, written: 5, carried_out: 2 },
  ]

  expect three_rows().total == lsd(17, 5, 2)
}

test "a long column carries thousands" {
  expect sterling().working(List.filled(3000, lsd(0, 19, 11))).steps == [
    Step { symbol: "d", carried_in: 0, sum: 33_000, written: 0, carried_out: 2750 },
    Step { symbol: "s", carried_in: 2750, sum: 59_750, written: 10, carried_out: 2987 },
  ]
}

test "the working prints as a table" {
  expect "{three_rows()}".lines() == [
    "           £   s   d",
    "           3  14   6",
    "           0  19  11",
    "          12  10   9",
    "carried    2   2",
    "comes to  17  45  26",
    "total     17   5   2",
  ]
}

test "each carry is printed under the unit that it goes into" {
  troy = Ladder("troy", "lb", [("oz", 12), ("dwt", 20), ("gr", 24)])
  rows = [[1, 5, 9, 23], [0, 3, 12, 20], [2, 0, 15, 22], [0, 4, 6, 10]]
  expect "{troy.working(rows.map(row => troy.amount(row)))}".lines() == [
    "          lb  oz  dwt  gr",
    "           1   5    9  23",
    "           0   3   12  20",
    "           2   0   15  22",
    "           0   4    6  10",
    "carried    1   2    3",
    "comes to   4  14   45  75",
    "total      4   2    5   3",
  ]
}

fn figures_line(amount: Amount) -> Text {
  (["{amount.largest_place()}"] + amount.smaller_places().map(figure => "{figure}")).join(" ")
}

test "the table for any sum has each row, carry and column sum in its place" (seed: Int) {
  var rng = random.new(seed)
  ladder = any_ladder(edit rng)
  rows = List<Amount>.filled_by(rng.below(12), _ => any_amount(edit rng, ladder))
  working = ladder.working(rows)

  var carried = "carried", comes_to = "comes to {working.total.largest_place()}"
  for symbol in ladder.symbols()[1..] {
    step = working.steps.first_where(step => step.symbol == symbol) else panic("it has a step")
    carried.add(" {step.carried_out}")
    comes_to.add(" {step.sum}")
  }

  var expected: List<Text> = [ladder.symbols().join(" ")]
  for row in rows { expected.push(figures_line(row)) }
  expected.extend([carried, comes_to, "total {figures_line(working.total)}"])
  expect "{working}".lines().map(line => line.words().list().join(" ")) == expected
}

test "a sum of no rows, on a ladder of one unit" {
  working = Ladder("books", "vols", []).working([])
  expect "{working}".lines() == ["          vols", "carried", "comes to     0", "total        0"]
}

test "a wrong total is told by how much, and where it first goes wrong" {
  expect three_rows().check(lsd(17, 5, 2)) == :correct
  expect three_rows().check(lsd(17, 3, 2)) == :under(lsd(0, 2, 0), "s")
  expect three_rows().check(lsd(18, 5, 2)) == :over(lsd(1, 0, 0), "£")

  // With two slips, it's the smaller unit that's named.
  expect three_rows().check(lsd(17, 8, 3)) == :over(lsd(0, 3, 1), "d")
  expect three_rows().check(lsd(17, 2, 1)) == :under(lsd(0, 3, 1), "d")

  // This clerk carried by tens.
  expect "{three_rows().check(lsd(19, 5, 6))}" == "£2 0s 4d too much, and first wrong under d"
}

test "a verdict says which way the total is wrong" {
  expect "{Verdict.correct}" == "correct"
  expect "{Verdict.over(lsd(0, 1, 0), "s")}" == "£0 1s 0d too much, and first wrong under s"
  expect "{Verdict.under(lsd(0, 0, 2), "d")}" == "£0 0s 2d too little, and first wrong under d"
}

test "a row or a total from another ladder is refused" {
  expect sterling().working([lsd(1, 0, 0), scots().zero()]) fails :different_ladders(_, _)
  expect three_rows().check(scots().amount([17, 5, 2])) fails :different_ladders(_, _)
}

test "each step adds its own figures, and the steps write the total" {
  var rng = random.new(each(0..200))
  ladder = any_ladder(edit rng)
  rows = List<Amount>.filled_by(rng.below(12), _ => any_amount(edit rng, ladder))
  working = ladder.working(rows)
  expect worth(working.total) == total_worth(rows)
  expect working.steps.reversed().map(step => step.written) == working.total.smaller_places()

  var carry = 0
  for unit, step in working.steps {
    index = working.steps.size - 1 - unit
    var sum = i128(carry)
    for row in rows { sum += row.smaller_places()[index] }
    expect (step.symbol, step.carried_in, step.sum) == (ladder.symbols()[index + 1], carry, sum)
    expect step.carried_out == sum / ladder.bases()[index]
    carry = step.carried_out
  }

  var largest = nat(carry)
  for row in rows { largest = largest.add(row.largest_place()) }
  expect largest == working.total.largest_place()
}

test "a slip in any one place is caught" {
  var rng = random.new(each(0..200))
  ladder = any_ladder(edit rng)
  rows = List<Amount>.filled_by(3, _ => any_amount(edit rng, ladder))
  symbol = ladder.symbols()[rng.below(ladder.symbols().size)]
  slip = ladder.of(1, symbol)
  total = ladder.from_smallest(total_worth(rows))
  expect ladder.working(rows).check(total) == :correct
  expect ladder.working(rows).check(total.plus(slip)) == :over(slip, symbol)
  expect ladder.working(rows + [slip]).check(total) == :under(slip, symbol)
}
