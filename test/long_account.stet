// Checks an account of 10,000 invoices, each of which brings the one before it forward, within a
// few seconds. Then one more, which brings the first forward again, has to be refused.
import mixedunits { Entry, Invoice, Ladder, Line, Report }

fn main() -> u8 {
  sterling = Ladder("sterling", "£", [("s", 20), ("d", 12)])
  var first: Report? = none, latest: Report? = none, passed = 0

  start = Clock.monotonic()
  for count in 0..10_000 {
    var entries = List<Entry>()
    if latest.take() is some(earlier) {
      entries.push(:brought_forward(earlier, :owed, sterling.of(count, "s")))
    }

    entries.push(:charge(Line { written: sterling.of(1, "s") }))
    entries.push(:total(:owed, sterling.of(count + 1, "s")))
    report = Invoice { ladder: sterling, entries, reference: "No. {count + 1}" }.check()
    if report.passes() { passed += 1 }
    if count == 0 { first = report }
    latest = report
  }

  elapsed = Clock.monotonic() - start

  (some(opening), some(last)) = (first, latest) else panic("the account has invoices")
  repeating = Invoice {
    ladder: sterling,
    entries: [
      :brought_forward(last, :owed, sterling.of(500, "£")),
      :brought_forward(opening, :owed, sterling.of(1, "s")),
      :total(:owed, sterling.amount([500, 1, 0])),
    ],
  }

  refusal = "{repeating.check()}" catch error { "{error}" }
  Console.print("{passed} passed, and truly {last.true_balance}, in {elapsed}")
  is_right = passed == 10_000
    and "{last.written_balance}" == "£500 0s 0d owed"
    and "{last.true_balance}" == "£500 0s 0d owed"
    and refusal == "entry 2: the invoice \"No. 1\" would be counted twice"
  if is_right and elapsed < 5s { 0 } else { 1 }
}
