// Exact arithmetic in units that don't go by tens, such as pounds, shillings and pence.
//
// Define a Ladder of units, and make Amounts on it. An amount's places are packed into words, with
// biases that make ordinary addition carry across all of them together (packing/word.stet).
//
// To check an old invoice, give its entries to an Invoice just as the clerk wrote them. Its Report
// judges each entry, and says what the invoice truly comes to (invoice.stet).

pub module

// No figure is too large: every index, shift and sum is proved to fit.
must only panic explicitly

part ladder, amount, smallest, adding, scaling, fraction, rate, conversion, column, working
part entry, invoice, judging, report, exact

// These are only for the claims, and aren't built.
part meaning, proofs/identity, proofs/words, proofs/reading, proofs/making, proofs/order
part proofs/adding, proofs/column, proofs/figures, proofs/working
part invoice_meaning, proofs/invoice, proofs/findings, proofs/effects

import big { Integer, Nat }
import unicode
import ./packing/word { Base, Layout, Masks }
import ./ratio { Ratio }
import ./rational { fraction, whole }
import ./references { References }

// Why a call on amounts was refused.
pub type Refusal =
  | wrong_place_count(expected: Int, given: Int)
  | place_out_of_range(symbol: Text, value: Int)
  | unknown_symbol(Text)
  | negative
  | different_ladders(expected: Text, given: Text)
  | zero_divisor
  | same_ladder
  | too_large_for_int

Refusal is Shown {
  fn text(self) -> Text {
    match self {
      :wrong_place_count(expected, given) => "the ladder has {expected} places, not {given}"
      :place_out_of_range(symbol, value) => "{value} is out of range in the place for {symbol}"
      :unknown_symbol(symbol) => "the ladder has no unit {symbol}"
      :negative => "an amount can't be less than nothing"
      :different_ladders(expected, given) => "{Mismatch { expected, given }}"
      :zero_divisor => "can't divide by zero"
      :same_ladder => "a conversion has to be between two different ladders"
      :too_large_for_int => "the largest place doesn't fit in an Int"
    }
  }
}
