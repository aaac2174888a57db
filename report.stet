part of mixedunits

// What checking an invoice found.
pub type Report {
  pub readonly written_balance: ExactFigure,

  // What the entries come to with no slip and no rounding.
  pub readonly true_balance: ExactFigure,
}

// An amount, and the part of one smallest unit that's left over. Zero has no direction, since it's
// the same both ways.
pub data ExactFigure { amount: Amount, remainder: Fraction, direction: Direction? }

fn Ladder.balance(self, balance: Ratio) -> ExactFigure {
  Valuation { amount, remainder } = @size_of(balance)
  direction: Direction? = if balance.numerator.is_zero() {
    none
  } else if balance.numerator.negative {
    :in_favor
  } else {
    :owed
  }

  ExactFigure { amount, remainder, direction }
}

// Returns this many of the smallest unit, without its sign.
fn Ladder.size_of(self, number: Ratio) -> Valuation {
  Ratio { numerator, denominator } = number
  division = numerator.magnitude.div_rem(denominator) else panic("a denominator isn't zero")
  Valuation {
    amount: @from_smallest(division.quotient),
    remainder: Fraction { terms: :long(division.remainder, denominator) },
  }
}
