# Notes

## Rules that must always hold
1. Every place in a result is below its own base.
2. Converting an amount to the smallest unit and back changes nothing.
3. A total, a difference or a product is exact, however large it is.
4. Dividing, pricing and converting never lose a farthing: what doesn't come out even is returned as the remainder.
5. Amounts from different ladders are never added without a declared conversion.
6. The carries that are shown are those of a correct sum done by hand, and a wrong written total is never passed.
7. The effects of an invoice's findings add up to exactly the written balance less the true one, and a miscopy's two parts add up to exactly its effect.
8. An invoice with a wrong entry never passes, even when its slips cancel. A miscopied balance is always a wrong entry, and so is a discount that's written as more than the running total.
9. No report counts an invoice that has a reference twice.

## Other rules that a user would notice
- The largest unit has no base and no limit, so no result overflows.
- An amount is never negative, so taking away too much is refused. An invoice's credits and balances have a direction instead.
- Two ladders are the same when their names, symbols and bases are. So pounds Scots and pounds sterling differ, though both go by 20 and 12.
- An uncarried figure, such as £4 23s 6d, is refused by `amount`, and so gets no verdict or finding.
- A space is part of a symbol. A unit that's defined as " reams" isn't found by `of(1, "reams")`, and one ladder may have both "s" and " s".
- Asking a column to total rows that aren't there panics.
- Remainders add up only within an invoice, and through the balances that it brings forward. Elsewhere each price or conversion returns its own.
- A base is a whole number. A step such as 5½ yards to the rod needs a smaller unit (11 half-yards), or two ladders and a conversion.
- A ladder's symbols can't be blank or repeated.
- An amount prints all of its places, even zeros. A symbol follows its figure with no space, except that £, ₤, $, €, ¥, ₹ and ƒ go in front. If a symbol has a numeral before any letter or slash, a × parts it from the figure, as in 3×1/4d or 3×8ths.
- `==` on amounts from different ladders is false, where `compare` refuses them.
- A rate may be between amounts on one ladder, as a discount is, and its price may be zero. A conversion needs two different ladders, and neither side can be zero.
- Conversions don't chain: each joins only its own two ladders.
- A refusal over ladders names the ladder of an amount that's out of place, and one that would do there. But if a ladder is neither side of a conversion and has the name of one, `convert`, `plus_converted` and a converted line say that two ladders share that name, even if their other ladder is wrong too.
- A wrong total's verdict names the smallest unit whose figure is wrong.

### Invoices
- An invoice has one money ladder, and entries numbered from 1, each with the amount that the clerk wrote on that ladder.
- A line is a charge or a credit. Its exact price is a quantity at a rate, a count at a price each, or else what was written. A price on another ladder goes through the line's conversion, and nothing is rounded on the way.
- A conversion on a line that's already priced on the invoice's ladder is refused as needless, even on a plain line, and whatever its ladders are called.
- A discount's rate is within the invoice's ladder, and applies to the running total. It's a charge if that's in the buyer's favor, and otherwise a credit, even on zero.
- A total is owed or in the buyer's favor, and zero is the same both ways. Totals may come anywhere. The last entry must be one, and is the written balance.
- A balance brought forward repeats an earlier invoice's balance, and is owed or in the buyer's favor, with zero the same both ways. It may come anywhere but last, an invoice may have several, and discounts below it apply to it.
- The earlier invoice has to be on the same ladder. It may have another step, bring balances forward itself, or not pass.
- An invoice may have a reference, which is any text, even an empty one. Two are the same only if they match exactly, so "Jan" isn't "jan". An entry is a repeat if it brings in, directly or through other invoices, the invoice's own reference or one that an entry above it brought in. If it brings in several repeats, any one of them is named.
- The running total starts at zero. A line, a discount or a balance brought forward moves it by its written amount, and a written total replaces it.
- A line is judged against its exact price, a discount against its rate on the running total, a total against the running total, and a balance brought forward against the earlier invoice's written balance.
- A line or a discount that isn't exact is rounded if it's written as a whole number of steps, and less than one step from exact. Otherwise it's wrong. The step is one smallest unit unless the caller gives another amount. A discount may be rounded to exactly the running total, but rule 8 holds at any step and whichever way that total stands. One that's written as more isn't refused, and turns the running total the other way.
- A total or a balance brought forward is never rounded. A wrong one names the smallest unit in which its error isn't zero, and the error counts direction, so 9s 6d written the wrong way is 19s out.
- A finding gives exactly what should have been written, and its effect on the written balance, after the rates of all the discounts below it. To raise the balance is to move it against the buyer, even if it's in the buyer's favor.
- The effect of a balance brought forward is measured from the earlier invoice's true balance, so a correct copy can have one. A miscopy's has two parts, each after the discounts below it: what the miscopy itself did, and what the earlier invoice's error did. Its printed line gives the first, and then the second in a sentence of its own unless that's zero.
- The true balance is what the lines, the discounts and the earlier invoices' true balances come to with no slip and no rounding. An invoice passes when none of its own entries is wrong.
- A printed report has a line for each entry that isn't right or that has an effect, then both balances and whether it passes. A zero has no direction.
- A report's fraction is exact, however long, and is followed by "of" and one smallest unit as that figure prints in an amount, as in 3/4 of 1d, 1/2 of £1 or 1/2 of 1×8ths. A figure of less than one smallest unit prints as just that. A remainder that's printed by itself is 3/4.
- An invoice is refused for a step that's zero or on another ladder. Failing that, it's refused for its first entry with a ladder, a conversion or an earlier invoice that doesn't fit, a negative count, a discount whose rate is more than the whole, or a repeat. An entry that doesn't fit is refused for that, even if it's a repeat too. Failing that, it's refused if it doesn't end in a total.
