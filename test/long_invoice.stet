// Checks an invoice of 100,000 lines, each of which leaves a remainder, within a few seconds.
import mixedunits { Entry, Invoice, Ladder, Line, Rate }

fn main() -> u8 {
  sterling = Ladder("sterling", "£", [("s", 20), ("d", 12)])
  paper = Ladder("paper", "rm", [("qu", 20), ("sh", 24)])
  weight = Ladder("avoirdupois", "cwt", [("qr", 4), ("lb", 28)])
  foolscap = Line {
    pricing: :quantity(paper.of(1, "qu"), Rate(sterling.of(17, "s"), paper.of(1, "rm"))),
    written: sterling.of(10, "d"),
  }

  glue = Line {
    pricing: :quantity(weight.of(7, "lb"), Rate(sterling.of(25, "s"), weight.of(1, "cwt"))),
    written: sterling.amount([0, 1, 6]),
  }

  var entries = List<Entry>()
  for _ in 0..50_000 { entries.append([:charge(foolscap), :charge(glue)]) }
  entries.push(:total(:owed, sterling.amount([5833, 6, 8])))

  start = Clock.monotonic()
  report = Invoice { ladder: sterling, entries }.check()
  elapsed = Clock.monotonic() - start

  rounded = report.findings.count(finding => finding.judgment is :rounded)
  Console.print("{rounded} rounded, and truly {report.true_balance}, in {elapsed}")
  is_right =
    report.passes() and rounded == 100_000 and "{report.true_balance}" == "£6031 5s 0d owed"
  if is_right and elapsed < 5s { 0 } else { 1 }
}
