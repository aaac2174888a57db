import mixedunits { Entry, Ladder, Line, Rate, Report }
import ./entries { check, counted, discount, fields, findings, glue, in_favor, owed, plain }
import ./samples { lsd, scots, weight }

fn january() -> Report {
  check([counted(13, lsd(0, 7, 6), lsd(4, 17, 6)), owed(lsd(4, 17, 6))])
}

fn february() -> Report {
  returned = Line { pricing: :count(4, lsd(0, 7, 6)), written: lsd(1, 10, 0) }
  check([:credit(returned), in_favor(lsd(1, 10, 0))])
}

// It's January's invoice, written 10s short.
fn undercharged() -> Report {
  check([counted(13, lsd(0, 7, 6), lsd(4, 7, 6)), owed(lsd(4, 7, 6))])
}

test "a balance that's copied correctly is right" {
  report = check([
    :brought_forward(january(), :owed, lsd(4, 17, 6)),
    plain(lsd(0, 2, 6)),
    owed(lsd(5, 0, 0)),
  ])

  expect findings(report)
    == ["1 right, £4 17s 6d owed", "2 right, £0 2s 6d", "3 right, £5 0s 0d owed"]
  expect fields(report.written_balance) == "£5 0s 0d owed"
  expect fields(report.true_balance) == "£5 0s 0d owed" and report.passes()
}

test "a miscopied balance is wrong, and a discount below it lessens its effect" {
  report = check([
    :brought_forward(january(), :owed, lsd(4, 7, 6)),
    plain(lsd(5, 12, 6)),
    owed(lsd(10, 0, 0)),
    discount(1, lsd(0, 10, 0)),
    owed(lsd(9, 10, 0)),
  ])

  expect findings(report) == [
    "1 wrong under s, £4 17s 6d owed, lowered £0 9s 6d",
    "2 right, £5 12s 6d",
    "3 right, £10 0s 0d owed",
    "4 right, £0 10s 0d",
    "5 right, £9 10s 0d owed",
  ]

  expect fields(report.true_balance) == "£9 19s 6d owed" and not report.passes()
}

test "a balance in the buyer's favor is a credit" {
  report = check([
    plain(lsd(2, 0, 0)),
    :brought_forward(february(), :in_favor, lsd(1, 10, 0)),
    owed(lsd(0, 10, 0)),
  ])

  expect findings(report)
    == ["1 right, £2 0s 0d", "2 right, £1 10s 0d in_favor", "3 right, £0 10s 0d owed"]
  expect fields(report.true_balance) == "£0 10s 0d owed" and report.passes()
}

test "a balance that's copied the wrong way is out by twice its size" {
  report = check([
    plain(lsd(2, 0, 0)),
    :brought_forward(february(), :owed, lsd(1, 10, 0)),
    owed(lsd(3, 10, 0)),
  ])

  expect findings(report) == [
    "1 right, £2 0s 0d",
    "2 wrong under £, £1 10s 0d in_favor, raised £3 0s 0d",
    "3 right, £3 10s 0d owed",
  ]

  expect fields(report.true_balance) == "£0 10s 0d owed" and not report.passes()
}

test "a balance is never rounded, whatever the step" {
  report = check(
    [:brought_forward(january(), :owed, lsd(4, 18, 0)), owed(lsd(4, 18, 0))],
    step: lsd(0, 1, 0),
  )

  expect findings(report)
    == ["1 wrong under d, £4 17s 6d owed, raised £0 0s 6d", "2 right, £4 18s 0d owed"]
  expect not report.passes()
}

test "an account runs over several invoices, and zero is the same both ways" {
  march = check([
    :brought_forward(january(), :owed, lsd(4, 17, 6)),
    :brought_forward(february(), :in_favor, lsd(1, 10, 0)),
    owed(lsd(3, 7, 6)),
  ])

  april = check([
    :brought_forward(march, :owed, lsd(3, 7, 6)),
    :credit(Line { written: lsd(3, 7, 6) }),
    owed(lsd(0, 0, 0)),
  ])

  may = check([:brought_forward(april, each(:in_favor, :owed), lsd(0, 0, 0)), owed(lsd(0, 0, 0))])
  expect march.passes() and fields(march.true_balance) == "£3 7s 6d owed"
  expect april.passes() and fields(april.true_balance) == "£0 0s 0d"
  expect may.passes() and fields(may.true_balance) == "£0 0s 0d"
  expect findings(may) == ["1 right, £0 0s 0d", "2 right, £0 0s 0d"]
}

test "the earlier invoice and what's written both have to be on this invoice's ladder" {
  (ours, theirs) = (lsd(1, 0, 0), scots().of(1, "£"))
  scottish = check([plain(theirs), owed(theirs)], ladder: scots())
  entry: Entry = each(
    :brought_forward(scottish, :owed, ours),
    :brought_forward(scottish, :owed, theirs),
    :brought_forward(january(), :owed, theirs),
  )

  expect check([plain(ours), entry, owed(lsd(2, 0, 0))]) fails :entry(
    2,
    :different_ladders("sterling", "Scots"),
  )
}

test "an earlier invoice on another ladder is refused, even with the same name and no balance" {
  other = Ladder("sterling", "£", [("s", 21), ("d", 12)])
  earlier = check([owed(other.zero())], ladder: other)
  expect check([:brought_forward(earlier, :owed, lsd(0, 0, 0)), owed(lsd(0, 0, 0))]) fails :entry(
    1,
    :different_ladders("sterling", "sterling"),
  )
}

test "a balance brought forward can't end an invoice" {
  expect check([:brought_forward(january(), :owed, lsd(4, 17, 6))]) fails :no_final_total
}

test "a faithful copy of a wrong balance passes, and has the earlier error as its effect" {
  report = check([
    :brought_forward(undercharged(), :owed, lsd(4, 7, 6)),
    plain(lsd(5, 12, 6)),
    discount(1, lsd(0, 10, 0)),
    owed(lsd(9, 10, 0)),
  ])

  expect findings(report)[0] == "1 right, £4 7s 6d owed, lowered £0 9s 6d"
  expect fields(report.true_balance) == "£9 19s 6d owed" and report.passes()
}

test "a miscopy is wrong even if it hits on the earlier invoice's true balance" {
  report = check([:brought_forward(undercharged(), :owed, lsd(4, 17, 6)), owed(lsd(4, 17, 6))])
  expect findings(report)[0] == "1 wrong under s, £4 7s 6d owed"
  expect fields(report.true_balance) == "£4 17s 6d owed" and not report.passes()
}

test "a miscopy's unit is found from the earlier written balance, and not the true one" {
  earlier = check([glue(lsd(0, 1, 6)), owed(lsd(0, 1, 6))])
  report = check([:brought_forward(earlier, :owed, lsd(1, 1, 6)), owed(lsd(1, 1, 6))])
  expect findings(report)[0] == "1 wrong under £, £0 1s 6d owed, raised £0 19s 11d + 1/4"
}

test "remainders add up over an account, whatever each invoice's step" {
  first = check([glue(lsd(0, 2, 0)), owed(lsd(0, 2, 0))], step: lsd(0, 1, 0))
  second =
    check([:brought_forward(first, :owed, lsd(0, 2, 0)), glue(lsd(0, 1, 6)), owed(lsd(0, 3, 6))])
  third = check([:brought_forward(second, :owed, lsd(0, 3, 6)), owed(lsd(0, 3, 6))])
  expect findings(third)[0] == "1 right, £0 3s 6d owed, raised £0 0s 4d + 1/2"
  expect fields(third.true_balance) == "£0 3s 1d + 1/2 owed" and third.passes()
}

test "miscopies that cancel don't pass" {
  report = check([
    :brought_forward(january(), :owed, lsd(5, 17, 6)),
    :brought_forward(february(), :in_favor, lsd(2, 10, 0)),
    owed(lsd(3, 7, 6)),
  ])

  expect fields(report.true_balance) == "£3 7s 6d owed" and not report.passes()
}

test "a miscopy's line gives what it did, and then what the earlier error did" {
  report = check([:brought_forward(undercharged(), :owed, lsd(4, 8, 6)), owed(lsd(4, 8, 6))])
  expect "{report}" == """
    Entry 1 is wrong under s: it should be £4 7s 6d owed, and it raised the balance by £0 1s 0d. An earlier invoice's error lowered the balance by £0 10s 0d.
    The written balance is £4 8s 6d owed.
    The true balance is £4 17s 6d owed.
    The invoice doesn't pass.
    """
  expect findings(report)[0] == "1 wrong under s, £4 7s 6d owed, lowered £0 9s 0d"
}

test "a miscopy that cancels the earlier error has both parts, and no effect" {
  report = check([:brought_forward(undercharged(), :owed, lsd(4, 17, 6)), owed(lsd(4, 17, 6))])
  expect "{report}".lines()[0]
    == "Entry 1 is wrong under s: it should be £4 7s 6d owed, and it raised the balance by £0 10s 0d. An earlier invoice's error lowered the balance by £0 10s 0d."
  expect report.findings[0].effect is :unchanged
}

test "a discount below a miscopy lessens both of its parts" {
  report = check([
    :brought_forward(undercharged(), :owed, lsd(4, 8, 6)),
    plain(lsd(5, 11, 6)),
    discount(1, lsd(0, 10, 0)),
    owed(lsd(9, 10, 0)),
  ])

  expect "{report}".lines()[0]
    == "Entry 1 is wrong under s: it should be £4 7s 6d owed, and it raised the balance by £0 0s 11d and 2/5 of 1d. An earlier invoice's error lowered the balance by £0 9s 6d."
}

test "an earlier error that a whole discount wipes out gets no sentence" {
  copied = lsd(4, 8, 6)
  report = check([
    :brought_forward(undercharged(), :owed, copied),
    discount(20, copied),
    owed(lsd(0, 0, 0)),
  ])
  expect "{report}".lines()[0]
    == "Entry 1 is wrong under s: it should be £4 7s 6d owed, and it left the balance unchanged."
}

test "a rounded credit that's copied the wrong way has both parts lessened by two discounts" {
  rate = Rate(lsd(1, 5, 0), weight().of(1, "cwt"))
  returned = Line { pricing: :quantity(weight().of(7, "lb"), rate), written: lsd(0, 1, 6) }
  earlier = check([:credit(returned), in_favor(lsd(0, 1, 6))])
  report = check([
    :brought_forward(earlier, :owed, lsd(0, 1, 6)),
    plain(lsd(1, 18, 6)),
    discount(1, lsd(0, 2, 0)),
    discount(10, lsd(0, 19, 0)),
    owed(lsd(0, 19, 0)),
  ])

  expect "{report}" == """
    Entry 1 is wrong under s: it should be £0 1s 6d in the buyer's favor, and it raised the balance by £0 1s 5d and 1/10 of 1d. An earlier invoice's error raised the balance by 57/160 of 1d.
    The written balance is £0 19s 0d owed.
    The true balance is £0 17s 6d and 87/160 of 1d owed.
    The invoice doesn't pass.
    """
}
