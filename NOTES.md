# Notes

## Open questions about the spec
- **May the book open between its prices?** The spec compares the published price with "any other price in the book", so only the limits of resting orders are considered. A buy at 102 and a sell at 98 open at one of those, even if the reference is 100. Some exchanges would open at 100. It also lets one stray order set the price: if a million market buys and sells match at a reference of 100, a buy of 1 at 0.01 moves them all to 0.01.
- **What if the book has only market orders?** It then has no prices, so they match at the reference price.
- **What is market pressure when tied prices disagree?** Some may leave buyers over, and others sellers. The highest of the first kind and the lowest of the second stay in, and the reference decides between those two. Taking the nearest of them all could leave an order unfilled that offered a better price than the opening one.
- **What if two prices are equally near the reference?** The higher one is published.
- **Should a last line with no line ending be refused?** It's accepted, since files that are written by hand often end so. But a file or a feed that's cut short inside a price or a name then gives a wrong last price with no warning, as when `sell b 5 10.05` is cut to `sell b 5 1`.

## Rules that must always hold
1. Each level's recorded quantity equals the sum of the resting orders at that level.
2. Cancelling an unknown order, or one already cancelled, is refused and leaves the book unchanged, however many orders have come and gone since. Another book's order counts as unknown, and so does one that was added to a copy of this book, or to its original, after the copy was made.
3. The published price matches at least as much volume as any other price in the book, and among those with equal volume no price has a smaller imbalance.
4. A tie that's left goes to the side under market pressure, and then to the price nearest the reference.
5. What's published is never stale: its volume is what the resting orders would match at its price, and there's a price whenever anything could match.
6. Nobody whose limit is better than the published price would be left unfilled.
7. In an order file, `cancel NAME` takes away the order of that name and no other.
8. When orders arrive on a pipe, each price is printed before the command waits for the next line.
9. Every change in an order file gets a price or a refusal, unless the replay has stopped and said where.
10. No change takes time for each level in the book.

## Other rules
- Prices may be zero or negative, as they are in some markets.
- An order file can use a name only once, even if its order was cancelled, so that a repeated cancel can't take away a newer order. An order that was refused doesn't use up its name.
- Every accepted change prints a line, even if the price is the same as before. A refused one prints no price.
- The reference price is fixed when the book is made.
- Names are compared exactly, so `a` and `A` are different orders.
- A price may have a sign, an exponent or spare zeros, as in `+5`, `1e3` and `1.000000000`. One that would have to be rounded is refused.
- If its output can't be written, the command exits with 101, or quietly with 141 if the reader has gone.
