# Reviews

## 2027-01-07, at a20afe1 (balances brought forward)

**No bug found.**

Tried, from a separate program that added the package:
- 60,000 random invoices in 15,000 accounts, on seven ladders, with steps, conversions, discounts from nothing to the whole, balances both ways and figures around 2^64. Every printed report matched a model written afresh in Python's fractions. So did 15,000 sets of sums, products, divisions, prices, Column totals and verdicts.
- 12,000 invoices with nothing brought forward, against the package as it was before that entry (641c5e6). The printed reports were identical.
- The README's three examples, an earlier invoice in pounds Scots, invoices with no final total, an empty working, and odd symbols (blank, "/-", "¼d", "$", "文", a line break).
- Accounts of 10,000 invoices: with a discount on each, with two balances on each, and all gathered into one invoice. Each took 1.2 s or less. With ten rates on each invoice, all per random quantities, it took 3.8 s and 450 MB. An invoice of 100,000 lines at the end of a discounted account took 2.2 s in all.

### For the owner to decide
Each follows the rules as written, but could hurt a user. The worst is first.

1. **A balance that's brought forward twice passes, and doubles the true balance.** January's is £4 17s 6d. March brings it forward, and April brings forward both January's and March's, with a total of £9 15s. April passes with no finding printed, and its true balance is £9 15s, though the buyer only ever bought £4 17s 6d of books. Two entries for January on one invoice do the same. NOTES.md names this gap.
2. **A miscopy's printed effect can point the wrong way.** An invoice charges 13 volumes at 7s 6d as £4 7s 6d, and totals that. The next brings it forward as £4 8s 6d, a shilling too much, and gets "Entry 1 is wrong under s: it should be £4 7s 6d owed, and it lowered the balance by £0 9s 0d." Brought forward as £4 17s 6d, it "left the balance unchanged". The earlier invoice's error is in the effect, and the line doesn't say so, as it does for a correct copy. This belongs to the open question in NOTES.md.
3. **Exact fractions become unreadable in a long account with discounts.** Give each invoice a line of 1s, and a discount of 1s in the pound on the running total, rounded down to a penny. The fifth report's true balance is "£0 4s 3d and 462357/800000d", and the 250th's has over 300 digits on each side of the slash. Printing all 10,000 reports took 16 s and wrote 260 MB. Without the discounts, it took 0.1 s.

## 2027-01-07, at 4f4e924 (where the review above didn't look)

**No bug found,** but two rules in NOTES.md disagree on one input, which is the first item below.

Tried, from separate programs that added the package:
- 2,500 pairs of ladders of up to 201 units, with bases at and beside powers of two, up to 2^63 - 1, and with words filled exactly. Subtotals, rows, workings' printed tables, verdicts, conversions both ways, products, divisions and an amount added to itself all matched a fresh Python model, as did the refusals.
- What rests on `big`: 30,000 remainders built to be hard for its unproved `gcd`, and printed figures beside powers of ten, up to 100,000 digits. All matched.
- Forging or editing a Report or a Working, and changing an amount's or a column's ladder. None compiles. Nor does `==` on remainders, so two unreduced fractions can't be taken to differ.
- The wording of each invoice refusal, and which of two faults is named. Invisible, combining, wide and right-to-left symbols, in an amount and in a table. Sixteen tasks that shared a ladder and a report. The demo and the benchmark.
- Times, with printing: a ladder of 10,000 units took 0.03 s, a working of a million rows 0.6 s, an invoice with 5,000 discounts at mixed rates 2.3 s, and 100,000 lines at mixed rates among 1,000 discounts 4.1 s. An account of 10,000 invoices, with three discounts on each, was checked in 3.5 s.

### For the owner to decide
These add to the three above. The worst is first.

1. **A discount that's written as more than the running total can pass.** With a step of 1s, take a plain line of 9d, a discount of 1s in the pound written as 1s, and a total of 3d in the buyer's favor. The program says "Entry 2 is rounded" and "The invoice passes", though the buyer truly owes 8d and 11/20d. The same happens when all of 10s 6d is written off as 11s. NOTES.md says that a discount "written as more than the running total is a wrong entry". But its rule on rounding, which is the owner's own and is in README.md too, calls this one rounded. Either that sentence or the rule has to give way. It needs a step of more than one smallest unit.
2. **A fraction of a penny prints just as a bookseller writes shillings and pence.** 7 lb at 25s a hundredweight, written 1s 6d, "lowered the balance by 3/4d". That's three farthings, but on an old invoice 3/4d is 3s 4d, and the report's own 1/2d is 1s 2d. On a ladder of whole pounds, half of one prints as "£1/2". NOTES.md gives this form.
3. **One refusal can send the caller the wrong way.** Declare a conversion from Scots to a ladder called "sterling" that has farthings, and use it on an invoice whose "sterling" has none. That's rightly refused, but as "the conversion doesn't join the price's ladder, Scots, to the invoice's, sterling", which by those names it does. The other refusals say that two ladders share a name.
