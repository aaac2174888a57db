// The references of the invoices that a report counts. Callers never see them.
//
// Each report of an account has all those of the reports before it, so a Set would take time and
// memory by the square of the account's length. This is a tree that branches on the bits of a hash,
// and that shares its branches with the trees that it was joined from.

must only panic explicitly

import siphash

pub type References { root: Node }
  claim @root.is_sorted(0)

// At each depth, a fork sorts its references by that bit of their hashes.
type Node = leaf(List<Text>) | fork(zeros: Frozen<Node>, ones: Frozen<Node>)

const hash_bits = 64

type Depth = Int where 0 <= it <= hash_bits

// A reference that was on both sides of a join.
pub data Repeat { reference: Text }

pub spec fn References.has(self, reference: Text) -> Bool { @root.has(reference) }

pub fn References.new(reference: Text?) -> References {
  claim every other: Text { result.has(other) == (reference == other) }

  References { root: :leaf(if reference is some(only) { [only] } else { [] }) }
}

// Returns the references of both, unless they have one in common.
pub fn References.joined(self, other: References) -> References fails Repeat {
  claim if fails Repeat { reference } { @has(reference) and other.has(reference) }
  claim if succeeds {
    every reference: Text {
      Int(result.has(reference)) == Int(@has(reference)) + Int(other.has(reference))
    }
  }

  References { root: @root.joined(other.root, 0) }
}

fn Node.joined(self, other: Node, depth: Depth) -> Node fails Repeat {
  proved require @is_sorted(depth), other.is_sorted(depth)
  decreases hash_bits - depth

  claim if fails Repeat { reference } { @has(reference) and other.has(reference) }
  claim if succeeds { result.is_sorted(depth) }
  claim if succeeds {
    every reference: Text {
      Int(result.has(reference)) == Int(@has(reference)) + Int(other.has(reference))
    }
  }

  if self is :leaf([]) { return other }
  if other is :leaf([]) { return self }

  // Only references with the same hash get this far together.
  if depth == hash_bits and self is :leaf(ours) and other is :leaf(theirs) {
    for reference in ours {
      if theirs.has(reference) { fail Repeat { reference } }
    }

    return :leaf(copy ours + theirs)
  }

  (our_zeros, our_ones) = @branches(depth)
  (their_zeros, their_ones) = other.branches(depth)
  :fork(
    Frozen.of(our_zeros.value.joined(their_zeros.value, depth + 1)),
    Frozen.of(our_ones.value.joined(their_ones.value, depth + 1)),
  )
}

fn Node.branches(self, depth: Depth) -> (Frozen<Node>, Frozen<Node>) {
  match self {
    :fork(zeros, ones) => (zeros, ones)
    :leaf(references) => (
      Frozen.of(:leaf(references.filter(reference => not has_bit(reference, depth)))),
      Frozen.of(:leaf(references.filter(reference => has_bit(reference, depth)))),
    )
  }
}

// The key needn't be secret, since references with the same hash are still told apart.
fn has_bit(reference: Str, depth: Depth) -> Bool {
  depth < hash_bits and (siphash.siphash([0; 16], reference) >> depth) & 1 == 1
}

spec fn Node.has(self, reference: Text) -> Bool {
  match self {
    :leaf(references) => references.has(reference)
    :fork(zeros, ones) => zeros.value.has(reference) or ones.value.has(reference)
  }
}

spec fn Node.is_sorted(self, depth: Int) -> Bool {
  :fork(zeros, ones) = self else return true
  0 <= depth < hash_bits
    and zeros.value.is_sorted(depth + 1)
    and ones.value.is_sorted(depth + 1)
    and every reference: Text {
      if has_bit(reference, depth) {
        not zeros.value.has(reference)
      } else {
        not ones.value.has(reference)
      }
    }
}
