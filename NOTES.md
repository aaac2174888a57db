# Notes

## Open questions
- **What is the base of the largest unit?** The spec gives it none, so it has no limit, and no result overflows.
- **Can an amount be negative?** The spec says only that a place is below its base. Here it is also at least zero, so taking away too much is refused. A credit has to be kept in a column of its own.
- **When are two ladders the same?** Here, when they have the same name, symbols and bases. So pounds Scots and pounds sterling differ, though both go by 20 and 12.
- **Should a total that was written uncarried, such as £4 23s 6d, get a verdict?** Here `amount` refuses those figures, so they never reach `check`. The caller can add them up with `of`, but then only their worth is judged.
- **Should remainders add up?** Here each price or conversion returns its own, and there's no call that adds them. So two lines that each leave ½d total a penny less than the exact sum, unless the caller adds the fractions.
- **Is a space part of a symbol?** Here it is. A unit that's defined as " reams", to print with a space, isn't found by `of(1, "reams")`, and one ladder may have both "s" and " s".

## Rules that must always hold
1. Every place in a result is below its own base.
2. Converting an amount to the smallest unit and back changes nothing.
3. A total, a difference or a product is exact, however large it is.
4. Dividing, pricing and converting never lose a farthing: what doesn't come out even is returned as the remainder.
5. Amounts from different ladders are never added without a declared conversion.
6. The carries that are shown are those of a correct sum done by hand, and a wrong written total is never passed.

## Other rules that a user would notice
- A base is a whole number. A step such as 5½ yards to the rod needs a smaller unit (11 half-yards), or two ladders and a conversion.
- A ladder's symbols can't be blank or repeated.
- An amount prints all of its places, even zeros. A symbol follows its figure with no space, except that £, ₤, $, €, ¥, ₹ and ƒ go in front. If a symbol has a numeral before any letter or slash, a × parts it from the figure, as in 3×1/4d or 3×8ths.
- `==` on amounts from different ladders is false, where `compare` refuses them.
- A rate may be between amounts on one ladder, as a discount is, and its price may be zero. A conversion needs two different ladders, and neither side can be zero.
- Conversions don't chain: each joins only its own two ladders.
- A refusal over ladders names the ladder of an amount that's out of place, and one that would do there.
- A wrong total's verdict names the smallest unit whose figure is wrong.
