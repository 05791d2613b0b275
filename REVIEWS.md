# Reviews
Nothing below is still open. The two bugs, the growing file and the forged price are fixed, and the owner has settled the other questions as the program stands.

## 2027-01-07, at 4e3bafd
One bug was found, in the command. No wrong price, trade, rank or refusal was found.

### Bug: lost output goes unreported if any change was refused
Input, with standard output on a full disk:

    printf 'cancel z\nbuy a 5 10\nsell b 5 10\nopen\n' | tmp/main --reference 10 > /dev/full

- **The right answer** is exit code 101, and a message that the output couldn't be written. NOTES.md says "If its output can't be written, the command exits with 101", and without the first line that's what happens.
- **The program** reports only line 1's refusal, and exits with 1. Standard error and the exit code are just what they are when all the output is written. README.md says that 1 means a change was refused and the replay went on, so a caller takes the output as complete. Refusals, such as a late cancel, are ordinary in a real file.
- **It also happens partway through.** A file had `cancel z`, 10,000 orders and `open`, and its output was limited to 100,000 bytes (a file size limit, with SIGXFSZ ignored). Of 15,002 lines, 2,477 were written and the next was cut short. Every trade was lost, with exit code 1 and no word of it.
- It's the same wherever the refusal comes, from a file or a pipe, and if standard output is closed. If a line that can't be read stops the replay, the exit code is 2, and the loss of the earlier lines isn't reported either.

### For the owner to decide
README.md or NOTES.md already names each of these, and the program does as they say.
- **A feed that's cut short can change the wrong order, or set the wrong size.** A last line of `cancel a12` cut to `cancel a1` cancels a1, and `amend a 400` cut to `amend a 4` sets 4. Each publishes a price and exits with 0. Should a last line with no ending get a warning?
- **One share can set any price, even a negative one.** With a reference of 100, `buy a 1000 market`, `sell b 1100 market`, `buy c 1 -5000` and `open` trade 1,001 shares at -5000, so the seller pays the buyers. That's then the reference, at which later market orders match. Should there be a band around the reference, or a way to refuse negative prices?
- **An amend of one share more costs the whole order its place.** After `buy a 500 10`, `buy b 500 10`, `amend a 501`, `amend a 500` and `sell s 500 10`, an open fills b and gives a nothing. The ticket counts a lost place against cancelling and entering again. This is the open question in NOTES.md.

### What was tried
- 4,000 drawn files, with 500,000 lines of adds, amends, cancels, opens and listings, against a separate model written for this review. They had many ties, reused names, and prices and quantities at the ends of their ranges. Every printed line, refused line and exit code agreed.
- About 50 spellings of a price, in an order and as the reference, and odd quantities, names, comments, line endings, byte-order marks, options and very long lines.
- The same file twice, a file reached through a link, one replaced or emptied while it was read, the command piped into itself, a reader that goes away, and full or closed standard streams.
- The library from another project: amends by another book's id, a copy's, a forged one, and the ids in an open's trades and expiries.
- A million orders, at one price and at half a million, with a million amends, a listing and an open: under 6 seconds each. After a million cancels, 100,000 small opens and listings were still quick. 300 opens of a book of 100,000 orders took 18 seconds, though each traded one share, which NOTES.md's rule 10 allows.

## 2027-01-07, a second review, at 25ed69c
One more bug was found, in using the library. The bug above is still there. No wrong price, trade, rank or refusal was found.

### Bug: a project that uses the library can't be released
Input, which is README.md's own steps and example, with DIR as this folder:

    stet new vendor tool empty && cd vendor
    stet add DIR exchange/opening_price
    echo '  may use Random' >> package.stet
    echo 'import exchange/opening_price { Book, Order }' > src/main.stet
    grep -v '^import ' DIR/demo/main.stet >> src/main.stet
    stet release

- **The right answer** is a release in out/. SPEC.md asks for a library for operators and vendors, and README.md tells them to add it this way. `stet release` is how a Stet program ships, and the same project releases before the library is added.
- **The program** builds no release. After about 70 seconds it exits with 1, and says `release: FAILED: 4 claims aren't proved`. All four are the library's, in deps/: opening.stet:55, opening_price.stet:234, and src/level_tree.stet:117 and 119. The vendor has written no claim. Their `stet prove` fails on the same four.
- It's the same with an empty cache, and with `--thorough`. A caller of just `Book.new`, `add` and `indicative` fails too, on the two in src/level_tree.stet.
- `stet run`, `stet build` and `stet prove deps` pass in a vendor's project, and `stet release` passes in this one. So the gate doesn't see it, since test/library.sh stops at `stet run`. Nothing suggests that the four claims are false.

### For the owner to decide
- **A file that's still being written is read only as far as it went at the start.** A file had 100,000 small buys, `buy a 5 10`, and `sell b 5 1` with no ending yet. While the replay was held up in the early lines, the writer finished that as `sell b 5 10.05`, and added `open`. The replay took the sell at 1, published `price 10 volume 5 imbalance 0`, never opened, and exited with 0. The whole file has no price. It's the same with `< FILE`. README.md warns of a feed that stops, but this one didn't. Should a file that has grown get a warning?
- **A name can forge a published price.** A name is any word, and its control characters are printed as they are, including a terminal's escapes. With `buy a\v3:\037price\03799\037volume\0375\037imbalance\0370\v 5 10` (as printf reads it), `sell b 5 10` and `open`, a display that uses Python's `splitlines()` and `split()` reads `3: price 99 volume 5 imbalance 0`. One that splits only at LF and space isn't fooled. This matters if traders choose their names. Should control characters be refused?
- **One order that would never trade can shut its whole side.** After `buy x 9223372036854775807 0.01` and `sell s 5 10`, `buy a 5 10` is refused for want of room, and the open has no trade. Every buy is refused until x is cancelled or made smaller. Should one order have a largest size?
- **After a name is refused as taken, its sender's next line changes the earlier order.** `buy a 100 10`, `buy a 5 9` and `amend a 6` leave the first order at 6, and `cancel a` takes it away. The refusal is reported, but the replay goes on. This matters if several traders' orders go into one file.
- **The command's memory grows with every name, even after its order has gone.** With at most one order resting, a million adds and cancels took 86 MB, and ten million took 896 MB. That follows from using a name only once, but README.md doesn't warn someone who leaves it on a live feed.

### What was tried
- The library in another project: its release and proofs, books kept in a Map, ids as keys, and a saved copy that stays as it was through 200,000 amends and an open. Amends took 5 times as long with 200,000 levels as with 100.
- 94,000 drawn spellings of a price, many at the ends of the range or hundreds of digits long, against exact fractions. Each was refused, or listed back at the right value and rank.
- Input a byte at a time, CR LF and long characters across the edges of a buffer, UTF-16, NULs, and a byte-order mark partway through.
- A terminal and its hangup, a socket that's reset, non-blocking streams, signals, a slow reader of either output, 300,000 refusals, and both outputs in one pipe. Odd file names, folders and devices, and a file that grows.
- 400,000 orders with names meant to collide in a hash, or with prices in patterns meant to slow the tree or the sort: under 3 seconds each.
