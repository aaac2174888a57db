import mixedunits { Ladder, Line, Rate }
import ./entries { check, counted, discount, foolscap, glue, in_favor, owed, plain }
import ./samples { lsd, weight }

test "a report has a line for each entry that isn't right" {
  report = check([
    counted(13, lsd(0, 7, 6), lsd(4, 17, 6)),
    foolscap([2, 7, 12], lsd(2, 0, 4)),
    plain(lsd(0, 1, 2)),
    owed(lsd(6, 19, 0)),
  ])

  expect "{report}" == """
    Entry 2 is rounded: it should be £2 0s 4d and 1/2 of 1d, and it lowered the balance by 1/2 of 1d.
    The written balance is £6 19s 0d owed.
    The true balance is £6 19s 0d and 1/2 of 1d owed.
    The invoice passes.
    """
  expect "{report.findings[0]}" == "Entry 1 is right."
}

test "a report says that an invoice doesn't pass, though its balances agree" {
  report =
    check([counted(3, lsd(0, 5, 0), lsd(0, 16, 0)), plain(lsd(0, 4, 0)), owed(lsd(0, 19, 0))])
  expect "{report}" == """
    Entry 1 is wrong: it should be £0 15s 0d, and it raised the balance by £0 1s 0d.
    Entry 3 is wrong under s: it should be £1 0s 0d owed, and it lowered the balance by £0 1s 0d.
    The written balance is £0 19s 0d owed.
    The true balance is £0 19s 0d owed.
    The invoice doesn't pass.
    """
}

test "a report says when a figure is in the buyer's favor, and when a slip had no effect" {
  report = check([
    :credit(Line { written: lsd(1, 0, 0) }),
    in_favor(lsd(1, 0, 6)),
    discount(20, lsd(1, 0, 6)),
    in_favor(lsd(0, 0, 0)),
  ])

  expect "{report}" == """
    Entry 2 is wrong under d: it should be £1 0s 0d in the buyer's favor, and it left the balance unchanged.
    The written balance is £0 0s 0d.
    The true balance is £0 0s 0d.
    The invoice doesn't pass.
    """
}

test "a report says when a balance is miscopied, and when a right one brings an error with it" {
  exact = check([:credit(Line { written: lsd(1, 10, 0) }), in_favor(lsd(1, 10, 0))])
  rounded = check([foolscap([2, 7, 12], lsd(2, 0, 4)), owed(lsd(2, 0, 4))])
  report = check([
    :brought_forward(exact, :in_favor, lsd(1, 10, 0)),
    :brought_forward(exact, :owed, lsd(1, 10, 0)),
    :brought_forward(rounded, :owed, lsd(2, 0, 4)),
    owed(lsd(2, 0, 4)),
  ])

  expect "{report}" == """
    Entry 2 is wrong under £: it should be £1 10s 0d in the buyer's favor, and it raised the balance by £3 0s 0d.
    Entry 3 is right, but an earlier invoice's error lowered the balance by 1/2 of 1d.
    The written balance is £2 0s 4d owed.
    The true balance is £0 19s 7d and 1/2 of 1d in the buyer's favor.
    The invoice doesn't pass.
    """
}

test "three farthings don't read as three and fourpence" {
  report = check([glue(lsd(0, 1, 6)), owed(lsd(0, 1, 6))])
  expect "{report}" == """
    Entry 1 is rounded: it should be £0 1s 6d and 3/4 of 1d, and it lowered the balance by 3/4 of 1d.
    The written balance is £0 1s 6d owed.
    The true balance is £0 1s 6d and 3/4 of 1d owed.
    The invoice passes.
    """
}

test "on a ladder of whole pounds, a fraction is of £1" {
  ladder = Ladder("pounds", "£", [])
  pound = ladder.of(1, "£")
  rate = Rate(pound, weight().of(1, "cwt"))
  line = Line { pricing: :quantity(weight().of(2, "qr"), rate), written: pound }
  report = check([:charge(line), owed(pound)], ladder: ladder)
  expect "{report.findings[0]}"
    == "Entry 1 is rounded: it should be 1/2 of £1, and it raised the balance by 1/2 of £1."
}

// Prints three and a half of a ladder's only unit.
fn three_and_a_half(symbol: Str) -> Text {
  ladder = Ladder("money", symbol, [])
  rate = Rate(ladder.amount([7]), weight().of(2, "lb"))
  line = Line { pricing: :quantity(weight().of(1, "lb"), rate), written: ladder.zero() }
  "{check([:charge(line), owed(ladder.zero())], ladder: ladder).true_balance}"
}

test three_and_a_half {
  "d"    => "3d and 1/2 of 1d owed"
  "$"    => "$3 and 1/2 of $1 owed"
  "8ths" => "3×8ths and 1/2 of 1×8ths owed"
  "/4d"  => "3/4d and 1/2 of 1/4d owed"
}

test "whatever the symbol, a fraction is of one unit as an amount prints it" (symbol: Text) {
  if symbol.is_blank() { return }
  ladder = Ladder("money", symbol, [])
  expect three_and_a_half(symbol) == "{ladder.amount([3])} and 1/2 of {ladder.amount([1])} owed"
}
