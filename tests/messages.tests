import mixedunits { LadderError, Refusal, Verdict }
import ./samples { farthings, lsd }

fn refusal_text(refusal: Refusal) -> Text { "{refusal}" }

test refusal_text {
  :wrong_place_count(3, 2)                => "the ladder has 3 places, not 2"
  :place_out_of_range("s", 20)            => "20 is out of range in the place for s"
  :unknown_symbol("lb")                   => "the ladder has no unit lb"
  :negative                               => "an amount can't be less than nothing"
  :different_ladders("sterling", "Scots") => "an amount in Scots is on another ladder than sterling"
  :zero_divisor                           => "can't divide by zero"
  :same_ladder                            => "a conversion has to be between two different ladders"
  :too_large_for_int                      => "the largest place doesn't fit in an Int"
}

test "sterling with farthings and sterling without are told how they differ" {
  message = "{lsd(1, 0, 0).plus(farthings().zero())}" catch e { "{e}" }
  expect message == "two ladders called sterling have different symbols or bases"
}

test "a bad ladder's message names the unit" {
  expect "{LadderError.blank_symbol}" == "a unit's symbol is blank"
  expect "{LadderError.repeated_symbol("s")}" == "two units have the symbol s"
  expect "{LadderError.base_below_two("s")}" == "the base of s must be at least 2"
}

test "a verdict says which way the total is wrong" {
  expect "{Verdict.correct}" == "correct"
  expect "{Verdict.over(lsd(0, 1, 0), "s")}" == "£0 1s 0d too much, and first wrong under s"
  expect "{Verdict.under(lsd(0, 0, 2), "d")}" == "£0 0s 2d too little, and first wrong under d"
}
