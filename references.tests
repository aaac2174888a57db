fn numbered(from: Int, to: Int) -> References {
  var references = References(none)
  for number in from..to { references = references.joined(References("{number}")) }
  references
}

test "two trees join unless they share a reference, which is named" {
  (first, second) = (numbered(0, 100), numbered(100, 200))
  shared = "{each(0..200)}"
  expect first.joined(second).joined(References(shared)) fails Repeat { reference: shared }
  expect first.joined(numbered(99, 200)) fails Repeat { reference: "99" }
}

test "references with the same hash are told apart" {
  both = Node.leaf(["a"]).joined(:leaf(["b"]), hash_bits)
  expect both.joined(:leaf(["c"]), hash_bits) is :leaf(["a", "b", "c"])
  expect both.joined(:leaf(["b"]), hash_bits) fails Repeat { reference: "b" }
}
