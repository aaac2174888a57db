// Short ways for the tests to write an invoice, and to read its report.
import mixedunits { Amount, Entry, ExactFigure, Fraction, Invoice, Ladder, Line, Rate, Report }
import ./samples { lsd, paper, sterling, weight }

pub fn plain(written: Amount) -> Entry { :charge(Line { written }) }
pub fn owed(written: Amount) -> Entry { :total(:owed, written) }
pub fn in_favor(written: Amount) -> Entry { :total(:in_favor, written) }

pub fn counted(count: Int, each: Amount, written: Amount) -> Entry {
  :charge(Line { pricing: :count(count, each), written })
}

// So many shillings in the pound.
pub fn discount(shillings: Int, written: Amount) -> Entry {
  :discount(Rate(sterling().of(shillings, "s"), lsd(1, 0, 0)), written)
}

// Paper at 17s a ream.
pub fn foolscap(quantity: [Int], written: Amount) -> Entry {
  rate = Rate(lsd(0, 17, 0), paper().of(1, "rm"))
  :charge(Line { pricing: :quantity(paper().amount(quantity), rate), written })
}

// 7 lb at 25s a hundredweight, which is 1s 6¾d.
pub fn glue(written: Amount) -> Entry {
  rate = Rate(written.ladder.of(25, "s"), weight().of(1, "cwt"))
  :charge(Line { pricing: :quantity(weight().of(7, "lb"), rate), written })
}

pub fn check(
  entries: [Entry],
  ladder: Ladder = sterling(),
  step: Amount? = none,
  reference: Text? = none,
) -> Report {
  Invoice { ladder, entries: copy entries, step, reference }.check()
}

fn spelled(amount: Amount, remainder: Fraction) -> Text {
  if remainder.is_zero() { "{amount}" } else { "{amount} + {remainder}" }
}

// Spells out a figure's fields, as in "£2 0s 4d + 1/2 owed".
pub fn fields(figure: ExactFigure) -> Text {
  var text = spelled(figure.amount, figure.remainder)
  if figure.direction is some(direction) { text.add(" {direction.name}") }
  text
}

// Spells out each finding, as in "2 rounded, £2 0s 4d + 1/2, lowered £0 0s 0d + 1/2".
pub fn findings(report: Report) -> List<Text> {
  report.findings.map(finding => {
    judgment = match finding.judgment {
      :right => "right"
      :rounded => "rounded"
      :wrong => "wrong"
      :wrong_under(symbol) => "wrong under {symbol}"
    }

    effect = match finding.effect {
      :unchanged => ""
      :raised(by) => ", raised {spelled(by.amount, by.remainder)}"
      :lowered(by) => ", lowered {spelled(by.amount, by.remainder)}"
    }

    "{finding.number} {judgment}, {fields(finding.should_be)}{effect}"
  })
}
