import random

fn pack(layout: Layout, places: [Int]) -> u64 {
  var word: u64 = 0
  for index, value in places { word |= layout.at_place(value, index) }
  word
}

// Adds (with sign 1) or subtracts (with sign -1) a place at a time, as a clerk would.
fn by_hand(bases: [Base], x: [Int], y: [Int], sign: Int, carry_in: u64) -> (List<Int>, u64) {
  var places = List<Int>(), carry = i128(carry_in)
  for index, base in bases {
    column = i128(x[index]) + sign * (carry + y[index])
    places.push(Int(column.floor_mod(base)))
    carry = column.floor_div(base).abs()
  }

  (places, u64(carry))
}

fn expect_as_by_hand(bases: [Base], x: [Int], y: [Int], carry: u64) {
  layout = Layout(bases, :padding)
  (sum, carry_out) = by_hand(bases, x, y, 1, carry)
  expect layout.masks.add(pack(layout, x), pack(layout, y), carry) == (pack(layout, sum), carry_out)

  (difference, borrow) = by_hand(bases, x, y, -1, carry)
  found = layout.masks.subtract(pack(layout, x), pack(layout, y), carry)
  expect found == (pack(layout, difference), borrow)
}

test "pence and shillings get five bits each, and pounds get the rest" {
  [layout] = lay_out([12, 20]) else panic("it takes one word")
  expect layout.masks.bias == ((12 << 5) | 20) and layout.place_bits == 10

  (sum, carry) = layout.masks.add((3 << 10) | pack(layout, [11, 19]), pack(layout, [2, 0]), 0)
  expect (sum >> 10, layout.place(sum, 1), layout.place(sum, 0), carry) == (4, 0, 1, 0)
}

test "a place that doesn't fit starts another word" {
  expect lay_out([]).map(layout => layout.bases.size) == [0]
  expect lay_out(List<Base>.filled(64, 2)).map(layout => layout.bases.size) == [63, 1]
  expect lay_out([12, Int.max_value(), 12, 20]).map(layout => layout.bases.size) == [1, 1, 2]
}

test "every pair of two-place words, in small bases" {
  (low, high) = (each(2..=9), each(2..=5))
  for x in 0..low * high {
    for y in 0..low * high {
      for carry in 0..=1 {
        expect_as_by_hand([low, high], [x % low, x / low], [y % low, y / low], u64(carry))
      }
    }
  }
}

// Leans toward the ends of the range, where carries and borrows run furthest.
fn edgy(edit rng: random.Rng, low: Int, high: Int) -> Int {
  [low, high, rng.between(low, high)][rng.below(3)]
}

test "full words of every width carry and borrow as a clerk would" {
  width = each(1..=max_place_bits)
  widest = Int(min(i128(1) << width, Int.max_value()))
  var rng = random.new(width)
  for _ in 0..100 {
    var bases = List<Base>.filled_by(max_place_bits / width, _ => edgy(edit rng, 2, widest))
    bases[rng.below(bases.size)] = widest
    x = bases.map(base => edgy(edit rng, 0, base - 1))
    y = bases.map(base => edgy(edit rng, 0, base - 1))
    expect_as_by_hand(bases, x, y, u64(rng.below(2)))
  }
}
