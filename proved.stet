// This file is only here for its proofs. It has no "pub module" line, so users can't import it.
import big { Nat }
import ./mixedunits { Amount, Ladder }
import ./packing/word { Masks, lay_out }

pub fn smallest_unit_and_back(amount: Amount) -> Bool {
  claim result

  back = amount.ladder.from_smallest(amount.to_smallest())
  proof back.equals_by_value(amount)
  back == amount
}

pub fn count_and_back(ladder: Ladder, count: Nat) -> Bool {
  claim result

  back = ladder.from_smallest(count).to_smallest()
  proof back.equals_by_value(count)
  back == count
}

// Figures that are accepted come out as they went in.
pub fn figures_and_back(ladder: Ladder, places: [Int]) -> Bool {
  claim succeeds and result

  amount = ladder.amount(places) catch _ { return true }
  smaller = amount.smaller_places()
  proof ladder.figures_are_unique(places, [amount.largest()] + smaller)
  amount.places() == places
}

// The rest work out the biased addition and subtraction of pounds, shillings and pence in plain
// figures, as a check on the general proof in packing/proofs/carries.stet. The two share no
// definitions.

const sterling = Masks {
  width: 5,
  bias: ((32 - 20) << 5) | (32 - 12),
  field_tops: 0b10000_10000,
  used: u64.max_value(),
}

expect lay_out([12, 20]).map(layout => layout.masks) == [sterling]

spec fn pence(word: u64) -> Int { word % 32 }
spec fn shillings(word: u64) -> Int { word / 32 % 32 }
spec fn pounds(word: u64) -> Int { word / 1024 }
spec fn is_below_bases(word: u64) -> Bool { pence(word) < 12 and shillings(word) < 20 }

// A carry out of the word is worth 2^54 pounds.
pub proof fn sterling_sum_is_exact(x: u64, y: u64) {
  require is_below_bases(x), is_below_bases(y)

  spec sum = sterling.add(x, y, 0)
  spec all_pence = pence(x) + pence(y)
  spec all_shillings = shillings(x) + shillings(y) + Int(all_pence >= 12)
  spec all_pounds = pounds(x) + pounds(y) + Int(all_shillings >= 20)
  claim is_below_bases(sum.0)
  claim pence(sum.0) + 12 * Int(all_pence >= 12) == all_pence by bits
  claim shillings(sum.0) + 20 * Int(all_shillings >= 20) == all_shillings by bits
  claim pounds(sum.0) + sum.1 * (1 << 54) == all_pounds by bits
}

pub proof fn sterling_difference_is_exact(x: u64, y: u64) {
  require is_below_bases(x), is_below_bases(y)

  spec difference = sterling.subtract(x, y, 0)
  spec pence_left = pence(x) - pence(y)
  spec shillings_left = shillings(x) - shillings(y) - Int(pence_left < 0)
  spec pounds_left = pounds(x) - pounds(y) - Int(shillings_left < 0)
  claim is_below_bases(difference.0)
  claim pence(difference.0) - 12 * Int(pence_left < 0) == pence_left by bits
  claim shillings(difference.0) - 20 * Int(shillings_left < 0) == shillings_left by bits
  claim pounds(difference.0) - difference.1 * (1 << 54) == pounds_left by bits
}
