// A refusal over ladders has to lead the caller to the mistake, whichever call it comes from.
import mixedunits { Amount, Column, Conversion, Ladder, Line, Rate }
import ./entries { check, owed }
import ./samples { farthings, lsd, scots, sterling, twelve_to_one, weight }

test "sterling with farthings and sterling without are told how they differ" {
  message = "{lsd(1, 0, 0).plus(farthings().zero())}" catch e { "{e}" }
  expect message == "two ladders called sterling have different symbols or bases"
}

// Each call that can refuse an amount for its ladder.
type Call =
  | plus
  | add
  | minus
  | compare
  | total
  | push
  | divide_by_amount
  | price
  | convert
  | plus_converted
  | working
  | check

fn Call.run(self, a: Amount, b: Amount) {
  conversion = twelve_to_one()
  var sum = a, column = Column(a.ladder)
  match self {
    :plus => _ = a.plus(b)
    :add => sum.add(b)
    :minus => _ = a.minus(b)
    :compare => _ = a.compare(b)
    :total => _ = sterling().total([a, b])
    :push => column.push(b)
    :divide_by_amount => _ = a.divide_by_amount(b)
    :price => _ = Rate(sterling().of(1, "£"), a).price(b)
    :convert => _ = conversion.convert(a)
    :plus_converted => _ = a.plus_converted(b, conversion)
    :working => _ = sterling().working([a, b])
    :check => _ = a.ladder.working([a]).check(b)
  }
}

// Returns the ladder that the call expected and the one that it was given, if it's refused.
fn Call.complaint(self, a: Ladder, b: Ladder) -> (Text, Text)? {
  @run(a.of(1, a.symbols()[0]), b.of(1, b.symbols()[0])) catch e {
    :different_ladders(expected, given) = e else panic("only a ladder can be wrong")
    return (expected, given)
  }

  none
}

// How few of the two amounts would have to be on other ladders for the call to be accepted.
fn Call.mistakes(self, a: Ladder, b: Ladder, ladders: [Ladder]) -> Int {
  var fewest = 2
  for x in ladders {
    for y in ladders {
      if @complaint(x, y) is none { fewest = min(fewest, Int(x != a) + Int(y != b)) }
    }
  }

  fewest
}

test "moving an amount from the ladder that's blamed to the one that's expected mends a mistake" {
  ladders = [sterling(), scots(), weight(), Ladder("books", "vols", [])]
  call = each(Call.all)
  (a, b) = (ladders[each(0..ladders.size)], ladders[each(0..ladders.size)])
  (expected, given) = call.complaint(a, b) else return

  wanted = ladders.first_where(ladder => ladder.name() == expected) else panic("it's one of these")
  fewer = call.mistakes(a, b, ladders) - 1
  expect (a.name() == given and call.mistakes(wanted, b, ladders) == fewer)
    or (b.name() == given and call.mistakes(a, wanted, ladders) == fewer)
}

// Each way to use a conversion.
type Use = convert | plus_converted | invoice

// Returns the refusal's message, if there is one. `convert` is only given `a`.
fn Use.refusal(self, conversion: Conversion, a: Amount, b: Amount) -> Text? {
  line = Line { pricing: :count(1, a), conversion, written: b }
  {
    match self {
      :convert => _ = conversion.convert(a)
      :plus_converted => _ = a.plus_converted(b, conversion)
      :invoice => _ = check([:charge(line), owed(b)], ladder: b.ladder)
    }
  } catch e {
    return "{e}"
  }

  none
}

test "when both sides of a conversion have namesakes, the first amount's is named" {
  scots_farthings = Ladder("Scots", "£", [("s", 20), ("d", 12), ("f", 4)])
  conversion = twelve_to_one(scots_farthings, farthings(), is_swapped: each(false, true))
  (twelve, pound) = (scots().of(12, "£"), lsd(1, 0, 0))
  expect Use.invoice.refusal(conversion, twelve, pound)
    == "entry 1: two ladders called Scots have different symbols or bases"
  expect Use.plus_converted.refusal(conversion, pound, twelve)
    == "two ladders called sterling have different symbols or bases"
  expect Use.plus_converted.refusal(conversion, twelve, pound)
    == "two ladders called Scots have different symbols or bases"

  // Mending the conversion's ladders wouldn't help a line that has nothing to convert.
  expect Use.invoice.refusal(conversion, pound, pound)
    == "entry 1: there's a conversion, but the price is already on the invoice's ladder"
}

// One pound on each of six ladders, some of which share a name.
fn pounds() -> List<Amount> {
  var pounds = List<Amount>()
  for (name, base) in [
    ("sterling", 20),
    ("sterling", 21),
    ("sterling", 22),
    ("Scots", 20),
    ("Scots", 21),
    ("Irish", 20),
  ] {
    pounds.push(Ladder(name, "£", [("s", base)]).of(1, "£"))
  }

  pounds
}

test "a ladder that only has the name of a conversion's side is refused for sharing that name" {
  (all, use) = (pounds(), each(Use.all))
  (one, other, a, b) = (all[each(0..6)], all[each(0..6)], all[each(0..6)], all[each(0..6)])
  if one == other { return }

  sides = [one.ladder, other.ladder]
  given: List<Ladder> = if use is :convert { [a.ladder] } else { [a.ladder, b.ladder] }
  namesakes = given.filter(
    ladder => not sides.has(ladder) and sides.any(side => side.name() == ladder.name())
  )
  refusal = (use.refusal(Conversion(one, other), a, b) else "").trim_prefix("entry 1: ")
  if use is :invoice and a == b {
    expect refusal == "there's a conversion, but the price is already on the invoice's ladder"
  } else if not namesakes.is_empty() {
    expect namesakes.any(
      ladder => refusal == "two ladders called {ladder.name()} have different symbols or bases"
    )
  } else if one.ladder.name() != other.ladder.name() {
    expect not refusal.contains("two ladders")
  }
}
