import mixedunits { Ladder }
import random
import ./samples { any_ladder, any_places, lsd, scots, sterling, weight }

test "an amount prints every place, with a currency sign in front" {
  expect "{lsd(3, 4, 6)}" == "£3 4s 6d"
  expect "{weight().amount([2, 0, 14])}" == "2cwt 0qr 14lb"
  expect "{Ladder("books", " vols", []).amount([7])}" == "7 vols"
}

test "every currency sign goes in front, in any place" {
  sign = each("£", "₤", "$", "€", "¥", "₹", "ƒ")
  expect "{Ladder("money", sign, [("c", 100)]).amount([3, 5])}" == "{sign}3 5c"
  expect "{Ladder("money", "purse", [(sign, 100)]).amount([3, 5])}" == "3purse {sign}5"
}

test "any other symbol follows its figure, even if it has a sign in it" {
  symbol = each("¢", "L", "£E", "US$", " £")
  expect "{Ladder("money", symbol, []).amount([3])}" == "3{symbol}"
}

test "three farthings don't print as thirty-one quarters of a penny" {
  farthings = Ladder("sterling", "£", [("s", 20), ("d", 12), ("1/4d", 4)])
  expect "{farthings.amount([0, 1, 6, 3])}" == "£0 1s 6d 3×1/4d"
  expect "{Ladder("length", "in", [("8ths", 8)]).amount([2, 3])}" == "2in 3×8ths"
  expect "{Ladder("pence", "d", [("½d", 2)]).amount([6, 1])}" == "6d 1×½d"
}

test "places that don't fit the ladder are refused" {
  expect lsd(0, 20, 0) fails :place_out_of_range("s", 20)
  expect lsd(0, 19, 12) fails :place_out_of_range("d", 12)
  expect lsd(0, 0, -1) fails :place_out_of_range("d", -1)
  expect lsd(-1, 0, 0) fails :place_out_of_range("£", -1)
  expect sterling().amount([4, 6]) fails :wrong_place_count(3, 2)
  expect sterling().amount([1, 4, 6, 0]) fails :wrong_place_count(3, 4)
  expect sterling().amount([]) fails :wrong_place_count(3, 0)
}

test "equal figures on different ladders are different amounts" {
  expect lsd(1, 2, 3) == lsd(1, 2, 3) and lsd(1, 2, 3) != scots().amount([1, 2, 3])
}

test "an amount on any ladder prints each figure beside its own symbol" (seed: Int) {
  var rng = random.new(seed)
  ladder = any_ladder(edit rng)
  places = any_places(edit rng, ladder)
  parts = List<Text>.filled_by(places.size, unit => "{places[unit]}{ladder.symbols()[unit]}")
  expect "{ladder.amount(places)}" == parts.join(" ")
}

test "the places that go in come out" {
  var rng = random.new(each(0..500))
  ladder = any_ladder(edit rng)
  places = any_places(edit rng, ladder)
  amount = ladder.amount(places)
  expect amount.places() == places
  expect amount.is_zero() == places.all(value => value == 0)
  expect amount.is_zero() == (amount == ladder.zero())
}
