# Reviews

## 2027-01-07, at 4e3bafd
One bug was found, in the command. No wrong price, trade, rank or refusal was found.

### Bug: lost output goes unreported if any change was refused
Input, with standard output on a full disk:

    printf 'cancel z\nbuy a 5 10\nsell b 5 10\nopen\n' | tmp/main --reference 10 > /dev/full

- **The right answer** is exit code 101, and a message that the output couldn't be written. NOTES.md says "If its output can't be written, the command exits with 101", and without the first line that's what happens.
- **The program** reports only line 1's refusal, and exits with 1. Standard error and the exit code are just what they are when all the output is written. README.md says that 1 means a change was refused and the replay went on, so a caller takes the output as complete. Refusals, such as a late cancel, are ordinary in a real file.
- **It also happens partway through.** A file had `cancel z`, 10,000 orders and `open`, and its output was limited to 100,000 bytes (a file size limit, with SIGXFSZ ignored). Of 15,002 lines, 2,477 were written and the next was cut short. Every trade was lost, with exit code 1 and no word of it.
- It's the same wherever the refusal comes, from a file or a pipe, and if standard output is closed. If a line that can't be read stops the replay, the exit code is 2, and the loss of the earlier lines isn't reported either.

### For the owner to decide
README.md or NOTES.md already names each of these, and the program does as they say.
- **A feed that's cut short can change the wrong order, or set the wrong size.** A last line of `cancel a12` cut to `cancel a1` cancels a1, and `amend a 400` cut to `amend a 4` sets 4. Each publishes a price and exits with 0. Should a last line with no ending get a warning?
- **One share can set any price, even a negative one.** With a reference of 100, `buy a 1000 market`, `sell b 1100 market`, `buy c 1 -5000` and `open` trade 1,001 shares at -5000, so the seller pays the buyers. That's then the reference, at which later market orders match. Should there be a band around the reference, or a way to refuse negative prices?
- **An amend of one share more costs the whole order its place.** After `buy a 500 10`, `buy b 500 10`, `amend a 501`, `amend a 500` and `sell s 500 10`, an open fills b and gives a nothing. The ticket counts a lost place against cancelling and entering again. This is the open question in NOTES.md.

### What was tried
- 4,000 drawn files, with 500,000 lines of adds, amends, cancels, opens and listings, against a separate model written for this review. They had many ties, reused names, and prices and quantities at the ends of their ranges. Every printed line, refused line and exit code agreed.
- About 50 spellings of a price, in an order and as the reference, and odd quantities, names, comments, line endings, byte-order marks, options and very long lines.
- The same file twice, a file reached through a link, one replaced or emptied while it was read, the command piped into itself, a reader that goes away, and full or closed standard streams.
- The library from another project: amends by another book's id, a copy's, a forged one, and the ids in an open's trades and expiries.
- A million orders, at one price and at half a million, with a million amends, a listing and an open: under 6 seconds each. After a million cancels, 100,000 small opens and listings were still quick. 300 opens of a book of 100,000 orders took 18 seconds, though each traded one share, which NOTES.md's rule 10 allows.
