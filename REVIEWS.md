# Reviews

## 2027-01-07, at a20afe1 (balances brought forward)

**No bug found.**

Tried, from a separate program that added the package:
- 60,000 random invoices in 15,000 accounts, on seven ladders, with steps, conversions, discounts from nothing to the whole, balances both ways and figures around 2^64. Every printed report matched a model written afresh in Python's fractions. So did 15,000 sets of sums, products, divisions, prices, Column totals and verdicts.
- 12,000 invoices with nothing brought forward, against the package as it was before that entry (641c5e6). The printed reports were identical.
- The README's three examples, an earlier invoice in pounds Scots, invoices with no final total, an empty working, and odd symbols (blank, "/-", "¼d", "$", "文", a line break).
- Accounts of 10,000 invoices: with a discount on each, with two balances on each, and all gathered into one invoice. Each took 1.2 s or less. With ten rates on each invoice, all per random quantities, it took 3.8 s and 450 MB. An invoice of 100,000 lines at the end of a discounted account took 2.2 s in all.

### For the owner to decide
Each follows the rules as written, but could hurt a user. The worst is first.

1. **A balance that's brought forward twice passes, and doubles the true balance.** January's is £4 17s 6d. March brings it forward, and April brings forward both January's and March's, with a total of £9 15s. April passes with no finding printed, and its true balance is £9 15s, though the buyer only ever bought £4 17s 6d of books. Two entries for January on one invoice do the same. NOTES.md names this gap.
2. **A miscopy's printed effect can point the wrong way.** An invoice charges 13 volumes at 7s 6d as £4 7s 6d, and totals that. The next brings it forward as £4 8s 6d, a shilling too much, and gets "Entry 1 is wrong under s: it should be £4 7s 6d owed, and it lowered the balance by £0 9s 0d." Brought forward as £4 17s 6d, it "left the balance unchanged". The earlier invoice's error is in the effect, and the line doesn't say so, as it does for a correct copy. This belongs to the open question in NOTES.md.
3. **Exact fractions become unreadable in a long account with discounts.** Give each invoice a line of 1s, and a discount of 1s in the pound on the running total, rounded down to a penny. The fifth report's true balance is "£0 4s 3d and 462357/800000d", and the 250th's has over 300 digits on each side of the slash. Printing all 10,000 reports took 16 s and wrote 260 MB. Without the discounts, it took 0.1 s.
