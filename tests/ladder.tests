import mixedunits { Ladder }
import ./samples { scots, sterling }

test "a ladder keeps its units in the order they were given" {
  ladder = sterling()
  expect ladder.name() == "sterling"
  expect ladder.symbols() == ["£", "s", "d"] and ladder.bases() == [20, 12]
}

test "a ladder that makes no sense is refused" {
  expect Ladder("x", "£", [("s", each(1, 0, -20))]) fails :base_below_two("s")
  expect Ladder("x", "£", [("s", 20), ("£", 12)]) fails :repeated_symbol("£")
  expect Ladder("x", "£", [(" ", 20)]) fails :blank_symbol
  expect Ladder("x", "", []) fails :blank_symbol
}

test "ladders are the same only if their names, symbols and bases are" {
  expect sterling().is_same_as(sterling()) and sterling() == sterling()

  // Most of these would be confused if their parts were just run together.
  ladders = [
    sterling(),
    scots(),
    Ladder("sterling", "l", [("s", 20), ("d", 12)]),
    Ladder("sterling", "£", [("s", 20), ("p", 12)]),
    Ladder("sterling", "£", [("d", 20), ("s", 12)]),
    Ladder("sterling", "£", [("s", 20), ("d", 13)]),
    Ladder("Sterling", "£", [("s", 20), ("d", 12)]),
    Ladder("sterling", "₤", [("s", 20), ("d", 12)]),
    Ladder("sterling", "$", [("s", 20), ("d", 12)]),
    Ladder("sterling", "£", [("s", 12), ("d", 20)]),
    Ladder("sterling", "£", [("s", 20)]),
    Ladder("sterling", "£", [("s2", 20)]),
    Ladder("sterling", "£", [("s", 220)]),
    Ladder("sterling", "£1:s20,", []),
    Ladder("sterlin", "g£", [("s", 20)]),
  ]

  for i, a in ladders {
    for j, b in ladders { expect a.is_same_as(b) == (i == j) and (a == b) == (i == j) }
  }
}
