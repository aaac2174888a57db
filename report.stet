part of mixedunits

// What checking an invoice found.
pub type Report {
  // There's one for each entry, in the same order.
  pub readonly findings: List<Finding>,
  pub readonly written_balance: ExactFigure,

  // What the entries come to with no slip and no rounding.
  pub readonly true_balance: ExactFigure,
}

// Whether no entry is wrong. The balances may still differ, by rounding.
pub fn Report.passes(self) -> Bool {
  @findings.all(finding => finding.judgment is :right | :rounded)
}

// The entry's number counts from 1.
pub data Finding { number: Int, judgment: Judgment, should_be: ExactFigure, effect: Effect }

// A line or a discount is `wrong`, but a total is `wrong_under` the symbol of the smallest unit in
// which its error isn't zero, and is never rounded.
pub type Judgment = right | rounded | wrong | wrong_under(Text)

// What an entry's slip or rounding did to the written balance, after any discounts below it. To
// raise it is to move it against the buyer, whichever way it stands.
pub type Effect = unchanged | raised(by: Valuation) | lowered(by: Valuation)

// An amount, and the part of one smallest unit that's left over. Only a total or a balance has a
// direction, and then not if it's zero, which is the same both ways.
pub data ExactFigure { amount: Amount, remainder: Fraction, direction: Direction? }

fn Ladder.effect(self, shift: Ratio) -> Effect {
  if shift.is_zero() { return :unchanged }
  by = @size_of(shift)
  if shift.is_negative() { :lowered(by) } else { :raised(by) }
}

fn Ladder.balance(self, balance: Ratio) -> ExactFigure {
  Valuation { amount, remainder } = @size_of(balance)
  direction: Direction? = if balance.is_zero() {
    none
  } else if balance.is_negative() {
    :in_favor
  } else {
    :owed
  }

  ExactFigure { amount, remainder, direction }
}

// Returns this many of the smallest unit, without its sign.
fn Ladder.size_of(self, number: Ratio) -> Valuation {
  Ratio { numerator, denominator } = number
  division = numerator.magnitude.div_rem(denominator) else panic("a denominator isn't zero")
  Valuation {
    amount: @from_smallest(division.quotient),
    remainder: Fraction { terms: :long(division.remainder, denominator) },
  }
}
