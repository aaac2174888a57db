// Ladders, amounts and a conversion that the tests share.
import big { Nat }
import mixedunits { Amount, Conversion, Ladder }
import random { Rng }

pub fn sterling() -> Ladder { Ladder("sterling", "£", [("s", 20), ("d", 12)]) }
pub fn scots() -> Ladder { Ladder("Scots", "£", [("s", 20), ("d", 12)]) }
pub fn weight() -> Ladder { Ladder("avoirdupois", "cwt", [("qr", 4), ("lb", 28)]) }
pub fn paper() -> Ladder { Ladder("paper", "rm", [("qu", 20), ("sh", 24)]) }

// It has the same name as `sterling()`, but is another ladder.
pub fn farthings() -> Ladder { Ladder("sterling", "£", [("s", 20), ("d", 12), ("f", 4)]) }

pub fn lsd(pounds: Int, shillings: Int, pence: Int) -> Amount {
  sterling().amount([pounds, shillings, pence])
}

// £12 Scots to the pound sterling. If it's swapped, the sterling is declared first.
pub fn twelve_to_one(
  scottish: Ladder = scots(),
  english: Ladder = sterling(),
  is_swapped: Bool = false,
) -> Conversion {
  (twelve, one) = (scottish.of(12, "£"), english.of(1, "£"))
  if is_swapped { Conversion(one, twelve) } else { Conversion(twelve, one) }
}

// Returns a number of any width up to `high`. It leans toward the ends of the range, where carries
// and borrows run furthest.
pub fn any_up_to(edit rng: Rng, high: Int) -> Int {
  [0, high, rng.below(max(high, 1)), rng.below(max(high >> rng.below(63), 1))][rng.below(4)]
}

// Returns a ladder of up to 30 units, which may take one word or many.
pub fn any_ladder(edit rng: Rng, name: Str = "any") -> Ladder {
  count = rng.below([4, 12, 30][rng.below(3)])
  widest = [2, 16, 30, 1 << 21, 1 << 32, Int.max_value()][rng.below(6)]
  symbols = List.filled_by(count, index => "u{index}")
  var smaller = List<(Str, Int)>()
  for symbol in symbols { smaller.push((symbol, 2 + any_up_to(edit rng, widest - 2))) }
  Ladder(name, "top", smaller)
}

// Half the time, the leading places are zero, so that a long ladder has short amounts too.
pub fn any_places(edit rng: Rng, ladder: Ladder) -> List<Int> {
  var places: List<Int> = [any_up_to(edit rng, Int.max_value())]
  for base in ladder.bases() { places.push(any_up_to(edit rng, base - 1)) }
  if rng.chance(0.5) { places[..rng.below(places.size + 1)].fill(0) }
  places
}

// Returns a number of up to 320 bits, which is often at or just below a power of two.
pub fn any_count(edit rng: Rng) -> Nat {
  bits = rng.below([20, 70, 321][rng.below(3)])
  one = Nat.from_u64(1)
  all_ones = one.shl(bits).checked_sub(one) else panic("a power of two is at least 1")
  [one.shl(bits), all_ones, Nat.from_bytes(rng.bytes(40)).low_bits(bits)][rng.below(3)]
}

pub fn any_amount(edit rng: Rng, ladder: Ladder) -> Amount {
  if rng.chance(0.5) { return ladder.from_smallest(any_count(edit rng)) }
  ladder.amount(any_places(edit rng, ladder))
}
