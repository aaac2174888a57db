part of mixedunits

// What checking an invoice found.
pub type Report {
  // There's one for each entry, in the same order.
  pub readonly findings: List<Finding>,
  pub readonly written_balance: ExactFigure,

  // What the entries come to with no slip and no rounding, here or in an invoice brought forward.
  pub readonly true_balance: ExactFigure,

  // Those of this invoice and of all that it brings forward, directly or through others.
  references: References,
}
  // The effects add up to exactly the written balance less the true one.
  claim sum_of_effects(@findings) == @written_balance.value().minus(@true_balance.value())

  // A later invoice relies on these two when it brings the balance forward.
  claim @written_balance.shows(@written_balance.value(), @true_balance.amount.ladder)
  claim @written_balance.value().below == 1

// Whether none of this invoice's own entries is wrong. The balances may still differ, by rounding,
// or by an error in an earlier invoice whose balance was brought forward.
pub fn Report.passes(self) -> Bool {
  @findings.all(finding => finding.judgment is :right | :rounded)
}

// The entry's number counts from 1.
pub data Finding {
  number: Int,
  judgment: Judgment,
  should_be: ExactFigure,
  effect: Effect,

  // Only a balance that's brought forward wrongly has this.
  miscopy: Miscopy? = none,
}

// The two parts of a miscopied balance's effect: what the miscopy itself did, and what the earlier
// invoice's error did. Each is after the discounts below it.
pub data Miscopy { own: Effect, inherited: Effect }

// A line or a discount is `wrong`, but a total or a balance brought forward is `wrong_under` the
// symbol of the smallest unit in which its error isn't zero, and is never rounded.
pub type Judgment = right | rounded | wrong | wrong_under(Text)

// What an entry's slip or rounding did to the written balance, after any discounts below it. To
// raise it is to move it against the buyer, whichever way it stands. A balance brought forward also
// has the effect of any error in the earlier invoice's balance, even if it's copied correctly.
pub type Effect = unchanged | raised(by: Valuation) | lowered(by: Valuation)

// An amount, and the part of one smallest unit that's left over. Only a total or a balance has a
// direction, and then not if it's zero, which is the same both ways.
pub data ExactFigure { amount: Amount, remainder: Fraction, direction: Direction? }

// Prints a line for each entry that isn't right or that has an effect, then both balances and
// whether the invoice passes.
Report is Shown {
  fn text(self) -> Text {
    var text = ""
    for finding in @findings {
      if finding.judgment is not :right or finding.effect is not :unchanged {
        text.add("{finding}\n")
      }
    }

    text.add("The written balance is {@written_balance}.\n")
    text.add("The true balance is {@true_balance}.\n")
    text.add(if @passes() { "The invoice passes." } else { "The invoice doesn't pass." })
    text
  }
}

Finding is Shown {
  fn text(self) -> Text {
    if @judgment is :right {
      if @effect is :unchanged { return "Entry {@number} is right." }
      return "Entry {@number} is right, but an earlier invoice's error {@effect}."
    }

    own = @miscopy?.own else @effect
    var text = "Entry {@number} is {@judgment}: it should be {@should_be}, and it {own}."
    if @miscopy is some(miscopy) and miscopy.inherited is not :unchanged {
      text.add(" An earlier invoice's error {miscopy.inherited}.")
    }

    text
  }
}

Judgment is Shown {
  fn text(self) -> Text {
    match self {
      :right => "right"
      :rounded => "rounded"
      :wrong => "wrong"
      :wrong_under(symbol) => "wrong under {symbol}"
    }
  }
}

Effect is Shown {
  fn text(self) -> Text {
    match self {
      :unchanged => "left the balance unchanged"
      :raised(by) => "raised the balance by {figure_text(by.amount, by.remainder)}"
      :lowered(by) => "lowered the balance by {figure_text(by.amount, by.remainder)}"
    }
  }
}

ExactFigure is Shown {
  fn text(self) -> Text {
    size = figure_text(@amount, @remainder)
    match @direction {
      none => size
      some(:owed) => "{size} owed"
      some(:in_favor) => "{size} in the buyer's favor"
    }
  }
}

// Prints as "£2 0s 4d", "£2 0s 4d and 1/2 of 1d" or "1/2 of 1d". A bare "1/2d" would read as 1s 2d.
fn figure_text(amount: Amount, remainder: Fraction) -> Text {
  if remainder.is_zero() { return "{amount}" }
  symbols = amount.ladder.symbols()
  part = "{remainder} of {with_symbol("1", symbols[symbols.size - 1])}"
  if amount.is_zero() { part } else { "{amount} and {part}" }
}
