// Which invoices are refused, and for which fault. A fault that only a discount, a converted line,
// a balance brought forward or a repeat can have is tested in the file on that subject.
import mixedunits { Amount, Entry, Line, Rate }
import ./entries { check, counted, owed, plain }
import ./samples { lsd, paper, scots, weight }

test "an invoice has to end in a total" {
  expect check([]) fails :no_final_total
  expect check([plain(lsd(1, 0, 0))]) fails :no_final_total
  expect check([owed(lsd(0, 0, 0)), plain(lsd(1, 0, 0))]) fails :no_final_total
}

test "what's written has to be on the invoice's ladder" {
  written = scots().of(1, "£")
  entry: Entry = each(plain(written), :credit(Line { written }), owed(written))
  expect check([entry, owed(lsd(1, 0, 0))]) fails :entry(1, :different_ladders("sterling", "Scots"))
}

test "a quantity has to be on its rate's ladder" {
  rate = Rate(lsd(0, 17, 0), paper().of(1, "rm"))
  line = Line { pricing: :quantity(weight().of(7, "lb"), rate), written: lsd(1, 0, 0) }
  expect check([:charge(line), owed(lsd(1, 0, 0))]) fails :entry(
    1,
    :different_ladders("paper", "avoirdupois"),
  )
}

test "a count can be zero, but no less" {
  expect check([counted(0, lsd(1, 0, 0), lsd(0, 0, 0)), owed(lsd(0, 0, 0))]) succeeds
  entry = counted(each(-1, Int.min_value()), lsd(1, 0, 0), lsd(1, 0, 0))
  expect check([entry, owed(lsd(1, 0, 0))]) fails :entry(1, :negative_count)
}

test "the first entry at fault is named, even if there's no final total" {
  pound = lsd(1, 0, 0)
  expect check([plain(pound), counted(-1, pound, pound), plain(scots().zero())]) fails :entry(
    2,
    :negative_count,
  )
}

test "a step has to be some amount on the invoice's ladder" {
  entries = [owed(lsd(0, 0, 0))]
  expect check(entries, step: lsd(0, 0, 0)) fails :zero_step
  expect check(entries, step: scots().of(1, "d")) fails :step_ladder("sterling", "Scots")
}

// Returns the refusal's message, or the report if there's no refusal.
fn outcome(entries: [Entry], step: Amount? = none) -> Text {
  "{check(entries, step: step)}" catch error { "{error}" }
}

test "a step's ladder is refused before its size, and a bad step before any entry" {
  entries = [counted(-1, lsd(1, 0, 0), lsd(1, 0, 0))]
  expect outcome(entries, scots().zero())
    == "the rounding step: an amount in Scots is on another ladder than sterling"
  expect outcome(entries, lsd(0, 0, 0)) == "the rounding step can't be zero"
  expect outcome(entries) == "entry 1: a count can't be negative"
}

test "a line is refused for its written ladder, then its count, and then its price's ladder" {
  (pound, twelve) = (lsd(1, 0, 0), scots().of(12, "£"))
  expect outcome([counted(-1, pound, twelve), owed(pound)])
    == "entry 1: an amount in Scots is on another ladder than sterling"
  expect outcome([counted(-1, twelve, pound), owed(pound)]) == "entry 1: a count can't be negative"
}

test "a discount is refused for its rate's ladder before its size" {
  (pound, rate) = (lsd(1, 0, 0), Rate(scots().of(21, "s"), scots().of(1, "£")))
  expect outcome([:discount(rate, pound), owed(pound)])
    == "entry 1: an amount in Scots is on another ladder than sterling"
}
