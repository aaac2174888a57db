fn over(above: Int, below: Int) -> Ratio {
  size = Ratio(Nat.from_u64(u64(above.abs())), Nat.from_u64(u64(below)))
  if above < 0 { size.negated() } else { size }
}

fn Ratio.is_worth(self, above: Int, below: Int) -> Bool {
  @numerator.mul_int(below) == @denominator.to_integer().mul_int(above)
}

test "sums, differences and products agree with the schoolbook's" {
  (a, b) = (each(-9, -4, 0, 1, 6), each(1, 2, 12))
  (c, d) = (each(-6, -1, 0, 4, 9), each(1, 3, 8))
  expect over(a, b).plus(over(c, d)).is_worth(a * d + c * b, b * d)
  expect over(a, b).minus(over(c, d)).is_worth(a * d - c * b, b * d)
  expect over(a, b).times(over(c, d)).is_worth(a * c, b * d)
}

test "a long sum's denominator doesn't grow" {
  var sum = Ratio.whole(Integer.from_int(0))
  for _ in 0..100 { sum = sum.plus(over(96, 480)).plus(over(84, 112)) }
  expect sum.is_worth(95, 1) and sum.denominator == Nat.from_u64(20)
}

test "a product cancels across its two sides" {
  expect over(-19, 20).times(over(40, 57)) == over(-2, 3)
  expect over(19, 20).times(over(0, 7)) == over(0, 1)
}
