// Shows that nothing is lost by adding in separate lanes.
part of word

// Whether the lanes, and what they've carried out, come to the total of these words.
spec fn Layout.is_partial_total(self, sums: [u64], carry_counts: [u64], words: [u64]) -> Bool {
  opaque
  @allows_all(sums)
    and carry_counts.sum() <= words.size
    and @total_value(sums) + @capacity() * carry_counts.sum() == @total_value(words)
}

proof fn Layout.adding_in_a_lane(
  self,
  sums: [u64],
  carry_counts: [u64],
  words: [u64],
  at: Int,
  lane: Int,
) {
  require 0 <= at < words.size <= 1 << 56, 0 <= lane < sums.size, carry_counts.size == sums.size
  require @allows_all(words), @is_partial_total(sums, carry_counts, words[..at])

  spec sum = @masks.add(sums[lane], words[at], 0).0
  spec carry = @masks.add(sums[lane], words[at], 0).1
  claim @is_partial_total(
    sums.with_item_at(lane, sum),
    carry_counts.with_item_at(lane, carry_counts[lane] +% carry),
    words[..at + 1],
  )

  @sum_is_exact(sums[lane], words[at], 0)
}
