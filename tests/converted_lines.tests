import mixedunits { Amount, Conversion, Ladder, Line, Pricing, Rate, Report }
import ./entries { check, fields, findings, in_favor, owed }
import ./samples { farthings, lsd, scots, sterling, twelve_to_one, weight }

// The test runs once with it declared each way round.
fn exchange() -> Conversion { twelve_to_one(is_swapped: each(false, true)) }

fn check_line(pricing: Pricing, conversion: Conversion?, written: Amount) -> Report {
  check([:charge(Line { pricing, conversion, written }), owed(written)])
}

fn seven_in_scots() -> Pricing { :count(7, scots().amount([0, 10, 6])) }

test "7 at 10s 6d Scots is rounded up to 6s 2d sterling" {
  report = check_line(seven_in_scots(), exchange(), lsd(0, 6, 2))
  expect findings(report)
    == ["1 rounded, £0 6s 1d + 1/2, raised £0 0s 0d + 1/2", "2 right, £0 6s 2d owed"]
  expect report.passes()
}

test "a converted credit that's rounded up lowers the balance" {
  returned = Line { pricing: seven_in_scots(), conversion: exchange(), written: lsd(0, 6, 2) }
  report = check([:credit(returned), in_favor(lsd(0, 6, 2))])
  expect "{report}" == """
    Entry 1 is rounded: it should be £0 6s 1d and 1/2 of 1d, and it lowered the balance by 1/2 of 1d.
    The written balance is £0 6s 2d in the buyer's favor.
    The true balance is £0 6s 1d and 1/2 of 1d in the buyer's favor.
    The invoice passes.
    """
}

test "a price at a rate isn't rounded before it's converted" {
  // That's 18¾d Scots, and rounding it first would give 1½d.
  rate = Rate(scots().of(25, "s"), weight().of(1, "cwt"))
  report = check_line(:quantity(weight().of(7, "lb"), rate), exchange(), lsd(0, 0, 1))
  expect fields(report.true_balance) == "£0 0s 1d + 9/16 owed"
}

test "a price on another ladder is refused without a conversion" {
  rate = Rate(scots().of(25, "s"), weight().of(1, "cwt"))
  pricing = each(seven_in_scots(), :quantity(weight().of(7, "lb"), rate))
  expect check_line(pricing, none, lsd(0, 6, 2)) fails :entry(
    1,
    :different_ladders("sterling", "Scots"),
  )
}

test "a conversion has to join the price's ladder and the invoice's" {
  conversion = Conversion(weight().of(1, "lb"), each(scots(), sterling()).of(1, "£"))
  expect check_line(seven_in_scots(), conversion, lsd(0, 6, 2)) fails :entry(
    1,
    :wrong_conversion("Scots", "sterling"),
  )
}

test "a conversion for another ladder of the same name is refused for that" {
  (price, pound) = (scots().of(12, "£"), lsd(1, 0, 0))
  conversion = twelve_to_one(english: farthings())
  refusal = "{check_line(:count(1, price), conversion, pound)}" catch e { "{e}" }
  expect refusal == "entry 1: two ladders called sterling have different symbols or bases"

  irish = Conversion(price, Ladder("Irish", "£", [("s", 20), ("d", 12)]).of(1, "£"))
  expect check_line(:count(1, price), irish, pound) fails :entry(
    1,
    :wrong_conversion("Scots", "sterling"),
  )
}

test "a conversion is refused on a line that has nothing to convert" {
  pricing: Pricing = each(:plain, :count(7, lsd(0, 10, 6)))
  expect check_line(pricing, exchange(), lsd(3, 13, 6)) fails :entry(1, :needless_conversion)
}

test "a conversion doesn't let the written amount be on its other ladder" {
  expect check_line(seven_in_scots(), exchange(), scots().amount([3, 13, 6])) fails :entry(
    1,
    :different_ladders("sterling", "Scots"),
  )
}
