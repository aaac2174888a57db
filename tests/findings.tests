import mixedunits { Judgment, Line }
import ./entries { check, counted, fields, findings, foolscap, glue, in_favor, owed, plain }
import ./samples { farthings, lsd }

test "a line that drops a halfpenny is rounded, and the invoice passes" {
  report = check([
    counted(13, lsd(0, 7, 6), lsd(4, 17, 6)),
    foolscap([2, 7, 12], lsd(2, 0, 4)),
    plain(lsd(0, 1, 2)),
    owed(lsd(6, 19, 0)),
  ])

  expect findings(report) == [
    "1 right, £4 17s 6d",
    "2 rounded, £2 0s 4d + 1/2, lowered £0 0s 0d + 1/2",
    "3 right, £0 1s 2d",
    "4 right, £6 19s 0d owed",
  ]

  expect fields(report.true_balance) == "£6 19s 0d + 1/2 owed" and report.passes()
}

test "slips that cancel don't pass" {
  report =
    check([counted(3, lsd(0, 5, 0), lsd(0, 16, 0)), plain(lsd(0, 4, 0)), owed(lsd(0, 19, 0))])
  expect findings(report) == [
    "1 wrong, £0 15s 0d, raised £0 1s 0d",
    "2 right, £0 4s 0d",
    "3 wrong under s, £1 0s 0d owed, lowered £0 1s 0d",
  ]

  expect fields(report.written_balance) == "£0 19s 0d owed"
  expect fields(report.true_balance) == "£0 19s 0d owed" and not report.passes()
}

test "a wrong total is carried forward, so the next one isn't blamed" {
  report = check([plain(lsd(1, 0, 0)), owed(lsd(3, 0, 0)), plain(lsd(0, 0, 6)), owed(lsd(3, 0, 6))])
  expect report.findings.map(finding => finding.judgment)
    == [:right, :wrong_under("£"), :right, :right]
}

test "a credit that's too large lowers the balance" {
  returned = Line { pricing: :count(2, lsd(0, 5, 0)), written: lsd(0, 11, 0) }
  expect findings(check([:credit(returned), in_favor(lsd(0, 11, 0))]))
    == ["1 wrong, £0 10s 0d, lowered £0 1s 0d", "2 right, £0 11s 0d in_favor"]
}

// test/long_invoice.stet has these two lines 50,000 times over.
test "a quire and 7 lb are both rounded, and the invoice passes" {
  report = check([foolscap([0, 1, 0], lsd(0, 0, 10)), glue(lsd(0, 1, 6)), owed(lsd(0, 2, 4))])
  expect report.findings.map(finding => finding.judgment) == [:rounded, :rounded, :right]
  expect report.passes()
}

test "two rounded lines pass, though together they're more than a step out" {
  report = check([foolscap([0, 1, 0], lsd(0, 0, 11)), glue(lsd(0, 1, 7)), owed(lsd(0, 2, 6))])
  expect fields(report.true_balance) == "£0 2s 4d + 19/20 owed" and report.passes()
}

test "only a total of zero passes, whichever way it's written" {
  report = check([:total(each(:owed, :in_favor), lsd(0, 0, 0))])
  expect findings(report) == ["1 right, £0 0s 0d"] and report.passes()
}

// Judges a line that's exactly 1s 6d 3f, and a total, with a step of 1d.
fn judge_glue(line: [Int], total: [Int]) -> List<Judgment> {
  money = farthings()
  entries = [glue(money.amount([0] + line)), owed(money.amount([0] + total))]
  report = check(entries, ladder: money, step: money.of(1, "d"))
  report.findings.map(finding => finding.judgment)
}

test judge_glue {
  [1, 6, 3], [1, 6, 3] => [:right, :right]
  [1, 6, 0], [1, 6, 0] => [:rounded, :right]
  [1, 7, 0], [1, 7, 0] => [:rounded, :right]
  [1, 6, 2], [1, 6, 2] => [:wrong, :right]
  [1, 8, 0], [1, 8, 0] => [:wrong, :right]
  [1, 6, 3], [1, 7, 0] => [:right, :wrong_under("f")]
}

test "a line that's exactly one step out is wrong" {
  step = each(lsd(0, 0, 1), lsd(0, 0, 6))
  price = lsd(0, 10, 0)
  written = each(price.plus(step), price.minus(step))
  report = check([counted(1, price, written), owed(written)], step: step)
  expect report.findings[0].judgment == :wrong and not report.passes()
}
