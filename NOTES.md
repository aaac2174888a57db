# Notes

## Rules that must always hold
1. Every place in a result is below its own base.
2. Converting an amount to the smallest unit and back changes nothing.
3. A total, a difference or a product is exact, however large it is.
4. Dividing, pricing and converting never lose a farthing: what doesn't come out even is returned as the remainder.
5. Amounts from different ladders are never added without a declared conversion.
6. The carries that are shown are those of a correct sum done by hand, and a wrong written total is never passed.
7. The effects of an invoice's findings add up to exactly the written balance less the true one, and a miscopy's two parts add up to exactly its effect.
8. An invoice with a wrong entry never passes, even when its slips cancel. A miscopied balance is always a wrong entry, and so is a discount that's written as more than the running total.
9. No report counts an invoice that has a reference twice.

## Other rules that a user would notice
These are the ones that neither SPEC.md nor README.md gives.
- A space is part of a symbol. A unit that's defined as " reams" isn't found by `of(1, "reams")`, and one ladder may have both "s" and " s".
- Remainders add up only within an invoice, and through the balances that it brings forward. Elsewhere each price or conversion returns its own.
- A base such as 5½ yards to the rod isn't a whole number, so it needs a smaller unit (11 half-yards), or two ladders and a conversion.
- An amount prints all of its places, even zeros. A symbol follows its figure with no space, except that £, ₤, $, €, ¥, ₹ and ƒ go in front. If a symbol has a numeral before any letter or slash, a × parts it from the figure, as in 3×1/4d or 3×8ths.
- A rate may be between amounts on one ladder, as a discount is, and its price may be zero. A conversion needs two different ladders, and neither side can be zero.
- Conversions don't chain: each joins only its own two ladders.
- A refusal over ladders names the ladder of an amount that's out of place, and one that would do there. But if a ladder is neither side of a conversion and has the name of one, `convert`, `plus_converted` and a converted line say that two ladders share that name, even if their other ladder is wrong too.

### Invoices
- Nothing is rounded on the way to a line's exact price, even through a conversion.
- A conversion on a line that's already priced on the invoice's ladder is refused as needless, even on a plain line, and whatever its ladders are called.
- A discount's rate is within the invoice's ladder, and applies to the running total. It's a charge if that's in the buyer's favor, and otherwise a credit, even on zero.
- Totals may come anywhere. A total of zero is the same both ways.
- A balance brought forward may come anywhere but last, an invoice may have several, and discounts below it apply to it. The earlier invoice may have another step.
- A reference may be empty. Two are the same only if they match exactly, so "Jan" isn't "jan". An entry is a repeat if it brings in the invoice's own reference, or one that an entry above it brought in. If it brings in several repeats, any one of them is named.
- The running total starts at zero. A line, a discount or a balance brought forward moves it by its written amount, and a written total replaces it.
- A line is judged against its exact price, a discount against its rate on the running total, and a total against the running total.
- A line or a discount that isn't exact is rounded if it's written as a whole number of steps, and less than one step from exact. Otherwise it's wrong. A discount may be rounded to exactly the running total, but rule 8 holds at any step and whichever way that total stands. One that's written as more isn't refused, and may turn the running total the other way.
- The error of a total or a balance brought forward counts direction, so 9s 6d written the wrong way is 19s out.
- A finding gives exactly what should have been written, and its effect on the written balance, after the rates of all the discounts below it. To raise the balance is to move it against the buyer, even if it's in the buyer's favor.
- The effect of a balance brought forward is measured from the earlier invoice's true balance. A miscopy's printed line leaves out the earlier invoice's error if that part is zero.
- A printed report has a line for each entry that isn't right or that has an effect, then both balances and whether it passes. A zero has no direction.
- A report's fraction is exact, however long, and is followed by "of" and one smallest unit as that figure prints in an amount, as in 3/4 of 1d, 1/2 of £1 or 1/2 of 1×8ths. A figure of less than one smallest unit prints as just that. A remainder that's printed by itself is 3/4.
- An invoice is refused for a step that's zero or on another ladder. Failing that, it's refused for its first entry with a ladder, a conversion or an earlier invoice that doesn't fit, a negative count, a discount whose rate is more than the whole, or a repeat. An entry that doesn't fit is refused for that, even if it's a repeat too. Failing that, it's refused if it doesn't end in a total.
