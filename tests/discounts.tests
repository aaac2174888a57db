import mixedunits { Entry, Line, Rate }
import ./entries { check, counted, discount, fields, findings, in_favor, owed, plain }
import ./samples { lsd, scots, sterling }

test "one slip is blamed once, and its effect is less by the discount below it" {
  report = check([
    counted(13, lsd(0, 7, 6), lsd(4, 7, 6)),
    plain(lsd(5, 12, 6)),
    owed(lsd(10, 0, 0)),
    discount(1, lsd(0, 10, 0)),
    owed(lsd(9, 10, 0)),
  ])

  expect findings(report) == [
    "1 wrong, £4 17s 6d, lowered £0 9s 6d",
    "2 right, £5 12s 6d",
    "3 right, £10 0s 0d owed",
    "4 right, £0 10s 0d",
    "5 right, £9 10s 0d owed",
  ]

  expect fields(report.true_balance) == "£9 19s 6d owed" and not report.passes()
}

// These come to 9s 6d in the buyer's favor.
fn returned_books() -> List<Entry> {
  returned = Line { pricing: :count(4, lsd(0, 7, 6)), written: lsd(1, 10, 0) }
  [plain(lsd(1, 0, 0)), :credit(returned), discount(1, lsd(0, 0, 6))]
}

test "a discount is a charge when the running total is in the buyer's favor" {
  report = check(returned_books() + [in_favor(lsd(0, 9, 6))])
  expect report.findings.all(finding => finding.judgment == :right) and report.passes()
  expect fields(report.written_balance) == "£0 9s 6d in_favor"
  expect fields(report.true_balance) == "£0 9s 6d in_favor"
}

test "a total that's written the wrong way is out by twice its amount" {
  report = check(returned_books() + [owed(lsd(0, 9, 6))])
  expect findings(report)[3] == "4 wrong under s, £0 9s 6d in_favor, raised £0 19s 0d"
  expect not report.passes()
}

test "a discount can be rounded, and discounts compound" {
  report = check([
    plain(lsd(0, 10, 6)),
    discount(1, lsd(0, 0, 6)),
    discount(2, lsd(0, 1, 0)),
    owed(lsd(0, 9, 0)),
  ])

  expect findings(report)[1] == "2 rounded, £0 0s 6d + 3/10, raised £0 0s 0d + 27/100"
  expect fields(report.true_balance) == "£0 8s 11d + 73/100 owed" and report.passes()
}

test "a wrong total is named by its error, and not by its effect" {
  report = check([owed(lsd(1, 0, 0)), discount(1, lsd(0, 1, 0)), owed(lsd(0, 19, 0))])
  expect findings(report)[0] == "1 wrong under £, £0 0s 0d, raised £0 19s 0d"
}

test "a slip that a whole discount wipes out still doesn't pass" {
  pound = lsd(1, 0, 0)
  report = check([counted(2, pound, pound), discount(20, pound), owed(lsd(0, 0, 0))])
  expect findings(report)[0] == "1 wrong, £2 0s 0d" and not report.passes()
}

test "a discount on zero is a credit, whichever way the zero was written" {
  zero: Entry = :total(each(:owed, :in_favor), lsd(0, 0, 0))
  report = check([zero, discount(1, lsd(0, 1, 0)), in_favor(lsd(0, 1, 0))])
  expect findings(report)[1..]
    == ["2 wrong, £0 0s 0d, lowered £0 1s 0d", "3 right, £0 1s 0d in_favor"]
}

test "a discount that's written as more than the running total is wrong, and isn't refused" {
  report = check([plain(lsd(1, 0, 0)), discount(1, lsd(2, 0, 0)), in_favor(lsd(1, 0, 0))])
  expect findings(report)[1] == "2 wrong, £0 1s 0d, lowered £1 19s 0d"
}

test "a discount can't be rounded up past the running total, whichever way that stands" {
  (line, shilling) = (Line { written: lsd(0, 0, 9) }, discount(1, lsd(0, 1, 0)))
  charged = check([:charge(line), shilling, in_favor(lsd(0, 0, 3))], step: lsd(0, 1, 0))
  credited = check([:credit(line), shilling, owed(lsd(0, 0, 3))], step: lsd(0, 1, 0))
  expect findings(charged)[1] == "2 wrong, £0 0s 0d + 9/20, lowered £0 0s 11d + 11/20"
  expect findings(credited)[1] == "2 wrong, £0 0s 0d + 9/20, raised £0 0s 11d + 11/20"
  expect not charged.passes() and not credited.passes()
  expect "{charged}".lines()[0]
    == "Entry 2 is wrong: it should be 9/20 of 1d, and it lowered the balance by £0 0s 11d and 11/20 of 1d."
}

test "writing off a whole balance can be rounded down, but not up" {
  line = plain(lsd(0, 10, 6))
  up = check([line, discount(20, lsd(0, 11, 0)), in_favor(lsd(0, 0, 6))], step: lsd(0, 1, 0))
  down = check([line, discount(20, lsd(0, 10, 0)), owed(lsd(0, 0, 6))], step: lsd(0, 1, 0))
  expect up.findings[1].judgment == :wrong and not up.passes()
  expect down.findings[1].judgment == :rounded and down.passes()
}

test "a discount can be rounded up to exactly the running total" {
  shilling = lsd(0, 1, 0)
  line: Entry = each(plain(shilling), :credit(Line { written: shilling }))
  report = check([line, discount(19, shilling), owed(lsd(0, 0, 0))], step: lsd(0, 1, 0))
  expect report.findings[1].judgment == :rounded and report.passes()
}

test "a discount of more than the whole is refused" {
  rate = Rate(each(lsd(1, 1, 0), lsd(1, 0, 1)), lsd(1, 0, 0))
  expect check([
    plain(lsd(1, 0, 0)),
    :discount(rate, lsd(1, 1, 0)),
    in_favor(lsd(0, 1, 0)),
  ]) fails :entry(2, :discount_over_whole)
}

test "a discount's rate and its written amount have to be on the invoice's ladder" {
  var ladders = [sterling(), sterling(), sterling()]
  ladders[each(0..3)] = scots()
  rate = Rate(ladders[0].of(1, "s"), ladders[1].of(1, "£"))
  expect check([:discount(rate, ladders[2].zero()), owed(lsd(0, 0, 0))]) fails :entry(
    1,
    :different_ladders("sterling", "Scots"),
  )
}
