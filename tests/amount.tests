import mixedunits { Ladder, Verdict }
import random
import unicode
import ./samples { any_ladder, any_places, lsd, scots, sterling, weight }

test "an amount prints every place, with a currency sign in front" {
  expect "{lsd(3, 4, 6)}" == "£3 4s 6d"
  expect "{weight().amount([2, 0, 14])}" == "2cwt 0qr 14lb"
  expect "{Ladder("books", " vols", []).amount([7])}" == "7 vols"
}

test "every currency sign goes in front, in any place" {
  sign = each("£", "₤", "$", "€", "¥", "₹", "ƒ")
  expect "{Ladder("money", sign, [("c", 100)]).amount([3, 5])}" == "{sign}3 5c"
  expect "{Ladder("money", "purse", [(sign, 100)]).amount([3, 5])}" == "3purse {sign}5"
}

test "any other symbol follows its figure, even if it has a sign in it" {
  symbol = each("¢", "L", "£E", "US$", " £")
  expect "{Ladder("money", symbol, []).amount([3])}" == "3{symbol}"
}

test "a space is part of a symbol" {
  paper = Ladder("paper", " reams", [(" quires", 20)])
  expect "{paper.of(47, " quires")}" == "2 reams 7 quires"
  refusal = "{paper.of(1, "reams")}" catch e { "{e}" }
  expect refusal == "the ladder has no unit reams"
  expect "{Ladder("money", "s", [(" s", 12)]).of(13, " s")}" == "1s 1 s"
}

test "a number that can't run into the figure needs nothing to part them" {
  symbol = each("/4d", "m3", " vols 8vo", "万")
  expect "{Ladder("goods", symbol, []).amount([3])}" == "3{symbol}"
}

test "three farthings don't print as thirty-one quarters of a penny" {
  farthings = Ladder("sterling", "£", [("s", 20), ("d", 12), ("1/4d", 4)])
  expect "{farthings.amount([0, 1, 6, 3])}" == "£0 1s 6d 3×1/4d"
  expect "{Ladder("length", "in", [("8ths", 8)]).amount([2, 3])}" == "2in 3×8ths"
  expect "{Ladder("pence", "d", [("½d", 2)]).amount([6, 1])}" == "6d 1×½d"
}

// The numerals of the number that a reader sees at the start of the text. It runs on through
// points, commas and marks that can't be seen, and through spaces too, as "3 1/4" does.
fn first_number(text: Str) -> Text {
  var numerals = ""
  for c in text.chars {
    if unicode.category(c).label.starts_with("N") {
      numerals.push_char(c)
    } else if not (c is '.' | ',' | '·' or c.is_space() or unicode.is_default_ignorable(c)) {
      break
    }
  }

  numerals
}

// Expects the figure to be read rightly as the largest place, as a smaller one, and in a verdict.
fn expect_readable(figure: u8, symbol: Str) {
  if symbol.is_blank() { return }
  is_sign = symbol is "£" | "₤" | "$" | "€" | "¥" | "₹" | "ƒ"
  alone = Ladder("alone", symbol, []).amount([figure])
  below = Ladder("below", "top {symbol}", [(symbol, 256)]).amount([0, figure])
  for text in [
    "{alone}",
    "{below}".trim_prefix("0top {symbol} "),
    "{Verdict.over(alone, symbol)}",
  ] {
    expect first_number(if is_sign { text.trim_prefix(symbol) } else { text }) == "{figure}"
  }
}

test "no mixture of numerals, spaces and points in a symbol changes how its figure reads" {
  pieces = ["", " ", "\u{a0}", "\u{200e}", ".", ",", "·", "/", "£", "d", "4", "¼", "²", "٤", "Ⅳ"]
  expect_readable(3, [0, 1, 2].map(_ => pieces[each(0..pieces.size)]).join(""))
}

test "no symbol at all changes how its figure reads" (figure: u8, symbol: Text) {
  expect_readable(figure, symbol)
}

test "places that don't fit the ladder are refused" {
  expect lsd(0, 20, 0) fails :place_out_of_range("s", 20)
  expect lsd(0, 19, 12) fails :place_out_of_range("d", 12)
  expect lsd(0, 0, -1) fails :place_out_of_range("d", -1)
  expect lsd(-1, 0, 0) fails :place_out_of_range("£", -1)
  expect sterling().amount([4, 6]) fails :wrong_place_count(3, 2)
  expect sterling().amount([1, 4, 6, 0]) fails :wrong_place_count(3, 4)
  expect sterling().amount([]) fails :wrong_place_count(3, 0)
}

test "equal figures on different ladders are different amounts" {
  expect lsd(1, 2, 3) == lsd(1, 2, 3) and lsd(1, 2, 3) != scots().amount([1, 2, 3])
}

test "an amount on any ladder prints each figure beside its own symbol" (seed: Int) {
  var rng = random.new(seed)
  ladder = any_ladder(edit rng)
  places = any_places(edit rng, ladder)
  parts = List<Text>.filled_by(places.size, unit => "{places[unit]}{ladder.symbols()[unit]}")
  expect "{ladder.amount(places)}" == parts.join(" ")
}

test "the places that go in come out" {
  var rng = random.new(each(0..500))
  ladder = any_ladder(edit rng)
  places = any_places(edit rng, ladder)
  amount = ladder.amount(places)
  expect amount.places() == places
  expect amount.is_zero() == places.all(value => value == 0)
  expect amount.is_zero() == (amount == ladder.zero())
}
