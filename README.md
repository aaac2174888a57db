# mixedunits

This is a Stet package for checking old invoices that were written in units that don't go by tens, such as pounds, shillings and pence. It's for programmers whose software has to read such figures, as an antiquarian bookseller's catalog does.

You define a *ladder* of units, such as 12 pence to the shilling and 20 shillings to the pound, and enter an invoice just as the clerk wrote it. The package says which entries are wrong, what each mistake did to the balance, and what the invoice truly comes to. It also does exact arithmetic on single amounts, and shows the carries in a sum.

## Checking your first invoice

You need the `stet` command, and a copy of this folder. In an empty folder, create a program and add the package to it:

```sh
stet new . tool empty
stet add PATH/TO/THIS/FOLDER books/mixedunits
```

Replace src/main.stet with this program. Its invoice charges for 13 volumes at 7s 6d and for one other item, and then takes off a shilling in the pound.

```stet
import books/mixedunits { Invoice, Ladder, Line, Rate }

fn main() {
  sterling = Ladder("sterling", "£", [("s", 20), ("d", 12)])
  volume = sterling.amount([0, 7, 6])
  shilling_in_the_pound = Rate(sterling.of(1, "s"), sterling.of(1, "£"))
  invoice = Invoice {
    ladder: sterling,
    entries: [
      :charge(Line { pricing: :count(13, volume), written: sterling.amount([4, 7, 6]) }),
      :charge(Line { written: sterling.amount([5, 12, 6]) }),
      :total(:owed, sterling.of(10, "£")),
      :discount(shilling_in_the_pound, sterling.of(10, "s")),
      :total(:owed, sterling.amount([9, 10, 0])),
    ],
  }

  Console.print("{invoice.check()}")
}
```

Run it with `stet run`. The clerk wrote the first line 10s short, which is 9s 6d after the discount, so it prints:

```text
Entry 1 is wrong: it should be £4 17s 6d, and it lowered the balance by £0 9s 6d.
The written balance is £9 10s 0d owed.
The true balance is £9 19s 6d owed.
The invoice doesn't pass.
```

Each entry is judged against the clerk's own running total, so a mistake is blamed only once.

## Entering an invoice, and reading its report

- An invoice has one ladder, and every amount that the clerk wrote has to be on it. Its entries are numbered from 1.
- An entry is a `:charge` or a `:credit` of a Line, a `:discount`, a balance that's `:brought_forward`, or a `:total` that's `:owed` or `:in_favor` of the buyer. The last has to be a total.
- A Line's `pricing` is `:count(n, each)` or `:quantity(amount, rate)`. Without one, what's written is taken as right. A price on another ladder needs the line's `conversion`.
- The clerk may round a line or a discount to one smallest unit. If the clerk rounds to some other amount, give it as the Invoice's `step`.
- The report has `findings`, `written_balance`, `true_balance` and `passes()`. Each finding has its entry's `number`, a `judgment`, what it `should_be`, and its `effect` on the written balance. An exact figure has an `amount`, a `remainder` and, for a total or a balance that isn't zero, a `direction`.

NOTES.md has the finer rules. demo/main.stet checks an invoice with a rate and a conversion, and you can run it from this package's folder with `stet run demo/main.stet`.

## Bringing a balance forward

For an entry such as "To account rendered", give the earlier invoice's report, and the direction and the amount that the clerk wrote.

```stet
import books/mixedunits { Invoice, Ladder, Line }

fn main() {
  sterling = Ladder("sterling", "£", [("s", 20), ("d", 12)])
  books = sterling.amount([4, 17, 6])
  january = Invoice {
    ladder: sterling,
    entries: [:charge(Line { written: books }), :total(:owed, books)],
    reference: "Jan",
  }.check()

  february = Invoice {
    ladder: sterling,
    entries: [
      :brought_forward(january, :owed, sterling.amount([4, 7, 6])),
      :charge(Line { written: sterling.amount([0, 2, 6]) }),
      :total(:owed, sterling.amount([4, 10, 0])),
    ],
  }.check()

  Console.print("{february}")
  // Entry 1 is wrong under s: it should be £4 17s 6d owed, and it lowered the balance by £0 10s 0d.
  // The written balance is £4 10s 0d owed.
  // The true balance is £5 0s 0d owed.
  // The invoice doesn't pass.
}
```

- The copy is judged against the earlier invoice's written balance, and is never rounded. The two invoices have to be on the same ladder.
- The true balance takes in the earlier invoice's true balance, so the last report says what the whole account comes to. `passes()` is only about an invoice's own entries.
- Give each invoice a `reference`, which is any text, so that it can't be counted twice. If the same reference comes twice among an invoice and all those that it brings forward, directly or through others, the invoice is refused, as in `entry 2: the invoice "Jan" would be counted twice`.
- An invoice with no reference is never itself a repeat. If it's brought forward twice, and brings no reference with it, the later invoice can still pass, and the true balance counts it twice.
- If the earlier invoice's two balances differ, that error is part of this entry's `effect`, so that the effects still add up. A correct copy then prints as "Entry 1 is right, but an earlier invoice's error lowered the balance by 1/2 of 1d."
- A miscopy's finding also has a `miscopy`, which parts its `effect` into its `own` and what's `inherited`. Its line gives them apart, as in "Entry 1 is wrong under s: it should be £4 7s 6d owed, and it raised the balance by £0 1s 0d. An earlier invoice's error lowered the balance by £0 10s 0d."

## Working with single amounts

This program runs in the same way as the first.

```stet
import books/mixedunits { Ladder, Rate }

fn main() {
  // 20 shillings make a pound, and 12 pence make a shilling.
  sterling = Ladder("sterling", "£", [("s", 20), ("d", 12)])
  weight = Ladder("avoirdupois", "cwt", [("qr", 4), ("lb", 28)])

  books = sterling.amount([0, 7, 6]).times(13)
  Console.print("{books}")  // £4 17s 6d

  glue = Rate(sterling.of(25, "s"), weight.of(1, "cwt")).price(weight.of(7, "lb"))
  Console.print("{glue.amount} and {glue.remainder} of 1d")  // £0 1s 6d and 3/4 of 1d

  working = sterling.working([books, glue.amount])
  Console.print("{working}")  // A table of the figures, with their carries.

  verdict = working.check(sterling.amount([4, 18, 0]))
  Console.print("{verdict}")  // £0 1s 0d too little, and first wrong under s
}
```

| Call | What it does |
|-|-|
| `Ladder(name, largest, smaller)` | Defines a ladder. A base is any Int from 2 up, and there can be any number of units. |
| `ladder.amount(places)` | Makes an amount from one figure for each unit, largest first. It refuses a figure that has reached its base, as in £4 23s 6d, so such a figure gets no verdict or finding. |
| `ladder.of(25, "s")`, `ladder.zero()` | Makes an amount from any number of one unit, or from nothing. |
| `a.places()` | Returns the figures. If the largest may not fit in an Int, use `largest_place()` and `smaller_places()`. |
| `a.to_smallest()`, `ladder.from_smallest(n)` | Converts to and from a count of the smallest unit, which is a `big.Nat`. |
| `a.plus(b)`, `a.add(b)`, `a.minus(b)`, `a.compare(b)` | Works on two amounts on one ladder. `add` changes `a`. |
| `ladder.total(amounts)` | Adds up a list. |
| `Column(ladder)` | Keeps a long list in packed form, with `push`, `get`, `size`, `total` and `subtotal`. |
| `a.times(n)` | Multiplies. |
| `a.divide(n)`, `a.divide_by_amount(b)` | Returns each share, or how many times `b` goes in, with the remainder. |
| `Rate(price, per).price(quantity)` | Returns the price rounded down, and the fraction of the smallest unit that's left. |
| `Conversion(one, other)` | Declares that amounts on two ladders are worth the same, for `conversion.convert(a)` and `a.plus_converted(b, conversion)`. Both return a remainder, as `price` does. |
| `ladder.working(amounts)` | Returns a sum's `steps`, with their carries, and its `total`. `check(written)` judges a written total. |
| `invoice.check()` | Returns a Report on a whole Invoice. |

The largest unit has no base, so amounts have no upper limit. They're never negative, so `minus` refuses to take away too much. A bad ladder fails with a `LadderError`, a bad invoice with an `InvoiceError`, and any other bad input with a `Refusal`, except that `subtotal` panics on rows that aren't there, as a slice does.

## Time and memory

These figures are from one x86-64 machine, for programs made with `stet build`.

- A single sum, product, division or price takes tens of nanoseconds. A million rows are totaled in a millisecond or two in a Column, and take about ten times as long in a list. bench/main.stet times these.
- An invoice of 100,000 lines is checked in about a quarter of a second, or in several seconds if every line's rate is per a different quantity.
- An account of 10,000 short invoices with references takes about 0.1 s, and one of 300,000 takes about 4 s.

Discounts make exact fractions long. Nothing is rounded, so each discount can add digits to the true balance and to the effects above it, and a balance brought forward takes them into the next invoice. With a discount of a shilling in the pound on every invoice of an account, the 250th report's true balance has over 300 digits on each side of its slash. Checking 10,000 such invoices takes under a second, but printing all their reports takes about 16 s and writes 260 MB. One invoice of 100,000 rounded lines among 1,000 discounts can need about 400 MB of memory.

## How it works

Each place has a field in a 64-bit word. Adding a bias of 2^width - base to each field makes it overflow exactly at its base, so one machine addition carries across them all (packing/word.stet). Pence and shillings take ten bits, and pounds take the rest. Longer ladders and larger amounts go on into more words. Multiplying, dividing and pricing go by way of the smallest unit.

An invoice is worked out in exact fractions of the smallest unit (fraction.stet). One pass down its entries finds the running totals and the true balance (invoice.stet), and one pass up judges them (judging.stet). The reports of an account share their references in a tree, so each needn't copy all those before it (references.stet).

## What's proved, and what's tested

In this folder, `stet prove --thorough` checks the proofs, and `stet test --thorough --scripts` runs the tests.

These are proved for every ladder, and for amounts of any size:
- **Places.** Every place of every amount is at least 0 and below its base. `amount` accepts exactly the figures that are in range, and they come out as they went in.
- **The smallest unit.** `to_smallest` returns what an amount's figures are worth, and converting there and back changes nothing, in either direction. `of` makes an amount worth exactly that many of its unit.
- **Sums and products.** `plus`, `add`, `total`, `minus` and `times` are exact, and `compare`, `==` and `is_zero` go by what amounts are worth. That covers the biased addition and subtraction in every layout, and the carries from word to word.
- **Columns.** A Column gives back the amounts that were pushed, and `total` and `subtotal` are their sums.
- **Remainders.** After `divide` or `divide_by_amount`, the answer and its remainder make up the whole, and the remainder is less than the divisor. After `price`, `convert` or `plus_converted`, the amount and its remainder come to the exact answer at the rate that was declared. That remainder is less than one smallest unit, and its `is_zero` is true only when nothing is left over.
- **Ladders.** A ladder is accepted exactly when its bases are at least 2 and no symbol is blank or repeated. Two ladders are the same exactly when their names, symbols and bases are, so pounds Scots and pounds sterling differ. Every call that adds, subtracts, compares or divides two amounts refuses one on another ladder, except that `==` is just false. A refused `add` or `push` changes nothing. `plus_converted` accepts exactly the two ladders that its conversion was declared for.
- **Workings.** Each step adds its own unit's figures and the carry from the step before, and writes the true total's figure. `check` passes the true total and no other. Otherwise it gives the exact difference, which way it goes, and the smallest unit whose figure is wrong.
- **An invoice's findings.** Each entry's judgment, what it should have been and its effect on the balance follow the rules here and in NOTES.md. A wrong total or balance brought forward names the smallest unit in which its error isn't zero. A miscopy's two parts are its own error and the earlier invoice's, each after the discounts below it, and they add up to exactly its effect.
- **An invoice's balances.** The written balance is the last total. The true balance is exactly what the lines, the discounts and the earlier invoices' true balances come to. The effects add up to exactly the written balance less the true one.
- **Passing.** An invoice passes exactly when all four of these hold, so wrong entries that cancel never pass:
  - Each total equals the clerk's running total.
  - Each balance brought forward equals the earlier invoice's written balance, in amount and, unless it's zero, in direction.
  - Each line and discount is exact, or is rounded up or down to a whole number of steps. It needn't be the nearer one.
  - No discount is written as more than the running total, whichever way that stands.
- **References.** No report counts an invoice that has a reference twice, whether it's brought forward directly or through others. A reference that a refusal names does repeat.
- **Refusing an invoice.** It's refused exactly when it has a bad step, a bad entry or no total at the end. A step is bad if it's zero or on another ladder. An entry is bad if it has a negative count, a discount rate of more than the whole, a conversion that isn't needed, a reference that has already been counted, or an amount, a rate, a conversion or an earlier invoice on the wrong ladder. If the step is good and an entry is bad, the refusal names the first such entry.

A pass doesn't mean that the account is right. A line with no `pricing` is taken as written, and an invoice can pass when an earlier one doesn't. An invoice with no reference may be counted twice.

Each call that can fail is also proved to fail only when it should, and no index, shift or arithmetic in the package can go out of range.

The proofs are about calls that return, so they say nothing of time or memory. They rely on the claims of Stet's `big` package. The terms that they use, such as what figures are worth, are defined in meaning.stet, and an invoice's rules in invoice_meaning.stet. The round trips are in proved.stet, and the lemmas are in proofs/, packing/proofs/ and rational.stet.

These are only tested:
- All printing, which covers amounts and their currency signs, a working's table, fractions, verdicts, an invoice's report and error messages.
- That `lowest_terms` reduces a fraction as far as it can go, which rests on `big`'s unproved `gcd`.
- Which `Refusal` or `LadderError` a refused call gives, and the reason in an `InvoiceError`, beyond what's said above of references.
- That an invoice of 100,000 lines, or an account of 10,000 invoices with references, is checked within a few seconds (test/long_invoice.stet and test/long_account.stet).

These are checked on every call, which panics if they don't hold:
- That the rows given to `subtotal` are there.
- That `lowest_terms` and an invoice's fractions divide by a true common factor. Given that, the numbers that come out are proved to be worth the same.

The tests also compare the arithmetic with a plain version in big numbers, on random ladders of up to 30 units and amounts of many words, and compare reports with a plain version on random invoices and accounts.
