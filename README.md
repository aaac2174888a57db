# mixedunits

A Stet package for exact arithmetic in units that don't go by tens, such as pounds, shillings and pence. You define a ladder of units. It totals, multiplies and divides amounts on it, prices one ladder's quantity at a rate in another, and shows the carries for checking a written sum.

Add it to your program with `stet add PATH/TO/THIS/FOLDER books/mixedunits`.

```stet
import books/mixedunits { Ladder, Rate }

fn main() {
  // 20 shillings make a pound, and 12 pence make a shilling.
  sterling = Ladder("sterling", "£", [("s", 20), ("d", 12)])
  weight = Ladder("avoirdupois", "cwt", [("qr", 4), ("lb", 28)])

  books = sterling.amount([0, 7, 6]).times(13)
  Console.print("{books}")  // £4 17s 6d

  glue = Rate(sterling.of(25, "s"), weight.of(1, "cwt")).price(weight.of(7, "lb"))
  Console.print("{glue.amount} and {glue.remainder}d")  // £0 1s 6d and 3/4d

  working = sterling.working([books, glue.amount])
  Console.print("{working}")  // A table of the figures, with their carries.

  verdict = working.check(sterling.amount([4, 18, 0]))
  Console.print("{verdict}")  // £0 1s 0d too little, and first wrong under s
}
```

demo/main.stet checks a whole invoice. To run it: `stet build demo/main.stet -o tmp/demo && tmp/demo`.

## Calls

| Call | What it does |
|-|-|
| `Ladder(name, largest, smaller)` | Defines a ladder. A base is any Int from 2 up, and there can be any number of units. |
| `ladder.amount(places)` | Makes an amount from one figure for each unit, largest first. It refuses a figure that has reached its base. |
| `ladder.of(25, "s")`, `ladder.zero()` | Makes an amount from any number of one unit, or from nothing. |
| `a.places()` | Returns the figures. If the largest may not fit in an Int, use `largest_place()` and `smaller_places()`. |
| `a.to_smallest()`, `ladder.from_smallest(n)` | Converts to and from a count of the smallest unit, which is a `big.Nat`. |
| `a.plus(b)`, `a.add(b)`, `a.minus(b)`, `a.compare(b)` | Works on two amounts on one ladder. `add` changes `a`. |
| `ladder.total(amounts)` | Adds up a list. |
| `Column(ladder)` | Keeps a long list in packed form, with `push`, `get`, `size`, `total` and `subtotal`. |
| `a.times(n)` | Multiplies. |
| `a.divide(n)`, `a.divide_by_amount(b)` | Returns each share, or how many times `b` goes in, with the remainder. |
| `Rate(price, per).price(quantity)` | Returns the price rounded down, and the fraction of the smallest unit that's left. |
| `Conversion(one, other)` | Declares that amounts on two ladders are worth the same, for `conversion.convert(a)` and `a.plus_converted(b, conversion)`. Both return a remainder, as `price` does. |
| `ladder.working(amounts)` | Returns a sum's `steps`, with their carries, and its `total`. `check(written)` judges a written total. |

Amounts have no upper limit, and are never negative. A bad ladder fails with a `LadderError`, and any other bad input with a `Refusal`, except that `subtotal` panics on rows that aren't there, as a slice does.

## How it works

Each place has a field in a 64-bit word. Adding a bias of 2^width - base to each field makes it overflow exactly at its base, so one machine addition carries across them all (packing/word.stet). Pence and shillings take ten bits, and pounds take the rest. Longer ladders and larger amounts go on into more words. Multiplying, dividing and pricing go by way of the smallest unit.

bench/main.stet times it. On one x86-64 machine, a million rows were totaled in about 2 ms in a Column, 15 ms in a list of amounts, and 8 ms as plain records of three Ints. A single sum, product, division or price took 20 to 60 ns.

## What's proved, and what's tested

Proved, for calls that return:
- `plus`, `add`, `total`, `working` and `Column.push` refuse exactly the amounts that are on another ladder, and a refused `add` or `push` changes nothing. `plus_converted` accepts exactly the two ladders that its conversion was declared for. These rest on `is_same_as`, and that it tells all ladders apart is only tested.
- In a word of pounds, shillings and pence, the biased addition and subtraction give the right figures, with the shillings below 20 and the pence below 12. Packing the figures, and going on to a second word, are only tested.
- In each step of a working, the written figure is below its base, and it and the carry make up the step's sum. Gathering the figures, and handing the carry to the next step, are only tested.

Everything else is only tested, mostly against a plain version in big numbers, on random ladders of up to 30 units and amounts of many words. That includes, for ladders in general: every place of a result is below its base, converting to the smallest unit and back changes nothing, totals and products are exact, a result and its remainder make up the whole, and a wrong written total is caught.
