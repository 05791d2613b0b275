# Notes

## Rules that must always hold
1. Each level's recorded quantity equals the sum of the resting orders at that level, and a price has a level only while an order rests at it. Being the reference doesn't make it one.
2. A cancel or an amend is refused if its order is unknown, or is already cancelled, filled or expired, however many orders have come and gone since. Another book's order counts as unknown, and so does one that was added to a copy of this book, or to its original, after the copy was made. An add or an amend is refused if it would take its side's total past 9223372036854775807, counting an amend's new quantity in place of the old. A refused change leaves the book unchanged.
3. An accepted cancel or amend changes the order that its id or its name stands for, and no other. A cancel takes that order away. An amend leaves it with exactly the new quantity, whatever has already traded, and with the same id, name, side and price.
4. The published price is the reference or a resting order's limit, and it beats every other of those prices: by the most volume, then the smallest imbalance, then the side under market pressure, then nearness to the reference. The reference has no other advantage.
5. What's published is never stale, and never misses a trade. Its volume is what the resting orders would match at its price, no price at all would match more, and there's a price whenever anything could match.
6. Nobody whose limit is better than the published price would be left unfilled.
7. No share trades while one ahead of it on its side is left unfilled: one at market, at a better limit, or entered earlier on the same terms. An amend to no more than what's left keeps the order's place. An amend to more, even back to a size that it once had, puts it behind every order that's then resting on the same terms. The other orders keep their ranks among themselves.
8. At an open, the quantity bought and the quantity sold each equal the volume published just before, and no order trades at a price worse than its limit.
9. An open loses and invents nothing. Each order's quantity before it equals what traded, plus what expired, plus what still rests.
10. After an open, no market order rests, and nothing that's left could match.
11. No add, cancel or amend takes time for each level in the book, nor for each order at its level. An open or a listing may take time for each resting order, but not for those that have gone.
12. Every change in an order file gets a price or a refusal, unless the replay has stopped and said where.
13. When orders arrive on a pipe, all that a line prints is printed before the command waits for the next one.
14. An exit code of 0, 1 or 2 means that all the output was written.
15. No name can make a printed line read as more lines or more words than it has, on a display that splits only at Unicode's spaces, line breaks and control characters. This doesn't hold for one that also splits at U+FEFF, as JavaScript's `\s` does, and it doesn't stop a mark such as U+202E from changing the direction in which a line is shown.
16. A project that adds the library as README.md says can be proved and released, whichever of its calls it makes.

## Other rules
- When tied prices have pressure from both sides, the highest that leaves buyers over and the lowest that leaves sellers over stay in, and nearness to the reference decides between those two.
- An order that was refused doesn't use up its name, and if that name was taken, a later amend or cancel means the earlier order.
- Names are compared exactly, so `a` and `A` are different orders.
- A price may have a sign, an exponent of up to three digits or spare zeros, as in `+5`, `1e3` and `1.000000000`. One that has a comma, or would have to be rounded, is refused.
- `--reference` takes the same numbers as an order's price. The message that refuses either gives the decimal places, the range, and the rules on commas and exponents.
- A line with several mistakes is told of one. For a buy or a sell, that's the first of its kind of line, its quantity, its price and its name. For an amend, the name comes before the quantity.
- A byte-order mark is skipped at the start of the input, and nowhere else. A comment needn't be UTF-8.
- If part of standard input has already been read, the replay starts from there, and counts its lines from 1.
- If a file turns out to have been cut back during the replay, the replay stops with 2, and says that the file is busy.
- Lost output doesn't stop the replay, and is reported when it ends. Only standard output counts, so a message that standard error can't take doesn't change the exit code.
