// The ways into a Ratio, in which an invoice is worked out, and the ways out to a report's figures.
// A Ratio of money counts the smallest unit, and is negative when it's in the buyer's favor.
part of mixedunits

fn Amount.to_ratio(self) -> Ratio { Ratio.whole(@to_smallest().to_integer()) }

// It isn't reduced, since a balance's terms grow with each discount in a long account.
fn ExactFigure.to_ratio(self) -> Ratio {
  claim result.value() == @value()

  (above, below) = @remainder.long_terms()
  size = Ratio.unreduced(@amount.to_smallest().mul(below).add(above), below)
  if @direction is some(:in_favor) { size.negated() } else { size }
}

fn Rate.to_ratio(self) -> Ratio { Ratio(@numerator, @denominator) }

fn Ladder.effect(self, shift: Ratio) -> Effect {
  claim result.shows(shift.value(), self)

  proof rational.signing(shift.value())
  if shift.is_zero() { return :unchanged }
  by = @size_of(shift)
  if shift.is_negative() { :lowered(by) } else { :raised(by) }
}

fn Ladder.balance(self, balance: Ratio) -> ExactFigure {
  claim result.shows(balance.value(), self)

  proof rational.signing(balance.value())
  Valuation { amount, remainder } = @size_of(balance)
  direction: Direction? = if balance.is_zero() {
    none
  } else if balance.is_negative() {
    :in_favor
  } else {
    :owed
  }

  ExactFigure { amount, remainder, direction }
}

// A line's or a discount's figure has no direction.
fn Ladder.unsigned_figure(self, number: Ratio) -> ExactFigure {
  Valuation { amount, remainder } = @size_of(number)
  ExactFigure { amount, remainder, direction: none }
}

// Returns this many of the smallest unit, without its sign.
fn Ladder.size_of(self, number: Ratio) -> Valuation {
  claim identical(result.amount.ladder, self)
  claim with_fraction(result.amount, result.remainder) == number.value().size()

  Ratio { numerator, denominator } = number
  proof rational.reading_a_fraction(numerator.value(), denominator.value())
  @valuation(numerator.magnitude, denominator)
}
