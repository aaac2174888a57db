// How each case of each error type prints. Which call gives which error is tested with that call.
import mixedunits { InvoiceError, LadderError, Refusal }

fn refusal_text(refusal: Refusal) -> Text { "{refusal}" }

test refusal_text {
  :wrong_place_count(3, 2)                => "the ladder has 3 places, not 2"
  :place_out_of_range("s", 20)            => "20 is out of range in the place for s"
  :unknown_symbol("lb")                   => "the ladder has no unit lb"
  :negative                               => "an amount can't be less than nothing"
  :different_ladders("sterling", "Scots") => "an amount in Scots is on another ladder than sterling"
  :zero_divisor                           => "can't divide by zero"
  :same_ladder                            => "a conversion has to be between two different ladders"
  :too_large_for_int                      => "the largest place doesn't fit in an Int"
}

test "a bad ladder's message names the unit" {
  expect "{LadderError.blank_symbol}" == "a unit's symbol is blank"
  expect "{LadderError.repeated_symbol("s")}" == "two units have the symbol s"
  expect "{LadderError.base_below_two("s")}" == "the base of s must be at least 2"
}

fn error_text(error: InvoiceError) -> Text { "{error}" }

test error_text {
  :zero_step                              => "the rounding step can't be zero"
  :step_ladder("a", "b")                  => "the rounding step: an amount in b is on another ladder than a"
  :entry(3, :different_ladders("a", "b")) => "entry 3: an amount in b is on another ladder than a"
  :entry(1, :negative_count)              => "entry 1: a count can't be negative"
  :entry(1, :wrong_conversion("a", "b"))  => "entry 1: the conversion doesn't join the price's ladder, a, to the invoice's, b"
  :entry(1, :needless_conversion)         => "entry 1: there's a conversion, but the price is already on the invoice's ladder"
  :entry(2, :discount_over_whole)         => "entry 2: a discount can't be more than the whole"
  :entry(2, :repeated_reference("Jan"))   => "entry 2: the invoice \"Jan\" would be counted twice"
  :no_final_total                         => "an invoice has to end in a total"
}
