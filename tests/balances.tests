import mixedunits { Line }
import ./entries { check, counted, fields, foolscap, glue, in_favor, owed, plain }
import ./samples { lsd }

test "the true balance is what the lines come to, whatever the clerk wrote" {
  report = check([
    counted(13, lsd(0, 7, 6), lsd(4, 7, 6)),
    owed(lsd(100, 0, 0)),
    plain(lsd(0, 1, 2)),
    in_favor(lsd(3, 0, 0)),
  ])

  expect fields(report.written_balance) == "£3 0s 0d in_favor"
  expect fields(report.true_balance) == "£4 18s 8d owed"
}

test "remainders add up, whatever their rates" {
  report = check([foolscap([0, 1, 0], lsd(0, 0, 10)), glue(lsd(0, 1, 6)), owed(lsd(0, 2, 4))])
  expect fields(report.true_balance) == "£0 2s 4d + 19/20 owed"
}

test "a balance in the buyer's favor has its remainder in the buyer's favor too" {
  returned = Line { written: lsd(0, each(1, 2), 0) }
  report = check([glue(lsd(0, 1, 6)), :credit(returned), owed(lsd(0, 0, 0))])
  expect fields(report.true_balance)
    == if returned.written == lsd(0, 1, 0) {
      "£0 0s 6d + 3/4 owed"
    } else {
      "£0 0s 5d + 1/4 in_favor"
    }
}

test "zero is the same both ways" {
  report = check([:total(each(:owed, :in_favor), lsd(0, 0, 0))])
  expect fields(report.written_balance) == "£0 0s 0d" and fields(report.true_balance) == "£0 0s 0d"
}
