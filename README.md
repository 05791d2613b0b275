# Live indicative opening price

Before an exchange opens, it collects orders without trading them, and then matches them all at one price. This project works out the *indicative opening price*, which is the price at which the book would open if the auction ended now, and the volume that would match there. It republishes both whenever an order is added, amended or cancelled. It can also open the book, and say who trades with whom and what's left.

It's meant for the operators of a simulated exchange, and for the vendors who display its data. It's a library, written in Stet, with a small command that replays a file of orders.

The choice of price, the ranks of the orders and how much each trades at an open are proved for every book. Reading the order file and printing the results are only tested. The last two sections give the details.

## Try it
In this folder, build the command and replay the demo. The reference price is usually the previous close, and helps to break ties.

    stet build
    tmp/main --reference 10 demo/orders.txt

The demo's file has these lines:

    # side, name, quantity, price
    buy ann 300 10.10
    sell bob 200 10.00
    sell cy 100 market
    buy di 150 10.05
    sell eve 250 10.05
    cancel ann
    amend di 120
    buy flo 500 market
    open
    orders

The command prints this, where each line starts with the number of the line that it answers:

    2: no price
    3: price 10.1 volume 200 imbalance 100 buy
    4: price 10 volume 300 imbalance 0
    5: price 10.1 volume 300 imbalance 0
    6: price 10.05 volume 450 imbalance 100 sell
    7: price 10 volume 150 imbalance 150 sell
    8: price 10 volume 120 imbalance 180 sell
    9: price 10.05 volume 550 imbalance 70 buy
    10: open price 10.05 volume 550
    10: trade flo cy 100
    10: trade flo bob 200
    10: trade flo eve 200
    10: trade di eve 50
    10: no price
    11: buy di 70 10.05

After line 3, the book would open at 10.1, where 200 shares would match and buyers would have 100 left over. Line 10 opens it, and each trade gives a buyer, a seller and a quantity. Nothing that's left could match, so there's then no price. Line 11 lists the one order that still rests.

## The command
`tmp/main --reference PRICE [FILE]` replays an order file. With no file, it reads standard input.

| Line | What it does | What it prints |
|-|-|-|
| `buy NAME QUANTITY PRICE` or `sell NAME QUANTITY PRICE` | It adds an order. PRICE is its limit, or the word `market`. | The price, the volume, the imbalance and any side that would be left over, or `no price`. |
| `amend NAME QUANTITY` | It sets what's left of that order. | The same. |
| `cancel NAME` | It takes that order away. | The same. |
| `open` | It opens the book. | The opening price or `open no trade`, each trade, each market order that expired, and what's now published. |
| `orders` | It changes nothing. | The resting buys and then the sells, in rank order, or `no orders`. |

Every accepted change prints a line, even if the price is the same as before. Blank lines and lines that begin with `#` are skipped.

For a live feed, use a pipe, as in `tail -n +1 -f FILE | tmp/main --reference 10`. All that a line prints comes out before the command waits for more.

### Exit codes
| Code | What it means |
|-|-|
| 0 | Every change was accepted. |
| 1 | A change was refused. It was reported on standard error and printed no price, and the replay went on. |
| 2 | The replay stopped at a line that couldn't be read, or an option was wrong, or the file couldn't be read. |
| 101 | Some output couldn't be written, as on a full disk. The command says so on standard error, and gives this in place of 0, 1 or 2. |
| 141 | The output's reader had gone. The command says nothing. |

### Limits
**Memory.** The command's memory grows with every name, even once that name's order has gone. A million adds, each of which was then cancelled, took 86 MB. Allow for that if you leave it running on a live feed.

**Names.** A file can use a name only once, even after its order is cancelled, filled or expired, so that a repeated cancel can't take away a newer order. A name is any word that has no control character (U+0000 to U+001F, or U+007F to U+009F), and no other space or line break (U+00A0, U+1680, U+2000 to U+200A, U+2028, U+2029, U+202F, U+205F or U+3000). A line with any other name can't be read.

A name may have other invisible characters, and is printed as it is. So a display that splits words at U+FEFF, as JavaScript's `\s` does, can read one name as several words, and a mark such as U+202E can change the direction in which the rest of a line is shown.

**Numbers.** A quantity is a whole number from 1, written in digits alone. Each side's total can't pass 2^63 - 1, so a change that would take it further is refused. A price may be zero or negative. It has up to 8 decimal places, and is within about 92 billion of zero.

**Line endings.** Lines end with LF or CR LF, and one with a CR inside it can't be read. A last line with no ending is taken as it stands, since the input can't show that it was cut short. So a feed that stops partway through `sell b 5 10.05` may leave a sell at 1.

**Growing files.** A file that grows during the replay is read on until nothing more is found, whether it's named or is standard input. The command doesn't then wait for more. So if it catches up with the writer, it ends there, and takes a half-written last line as it stands.

## The library
Add the library to your project with `stet add DIR exchange/opening_price`, where DIR is this folder, and write `may use Random` below its entry in your package.stet. Then use it as demo/main.stet does:

    import exchange/opening_price { Book, Order }

    fn main() {
      var book = Book.new(reference: 10)
      bid = book.add(Order { side: :buy, quantity: 300, kind: :limit(10.10) })
      _ = book.add(Order { side: :sell, quantity: 200, kind: :market })
      if book.indicative() is some(quote) { Console.print("{quote.volume()} at {quote.price}") }
      for trade in book.open().trades { Console.print("traded {trade.quantity}") }
      for resting in book.ranked(:buy) { Console.print("{resting.order.quantity} left to buy") }
      book.cancel(bid)
    }

Your project's `stet prove` and `stet release` prove the library's claims that it relies on, and need nothing more from you.

`book.amend(id, quantity)` amends an order. `add`, `amend` and `cancel` fail with a `Refusal`. `book.order(id)` finds what's left of a resting order, and `book.left_of(id)` gives just its quantity, or 0. A quote also has `imbalance()` and `pressure()`. `book.depth.levels()` lists the levels from the lowest price up, and `book.depth.market` has the market orders' totals.

`book.open()` returns an `Opening`. Its `quote` has the price and volume, or is none, its `trades` each have a `buyer`, a `seller` and a `quantity`, and `expired` has what was left of the market orders. That and `book.ranked(side)` are lists of `Remainder`, which is an order's `id` and the `order` with its remaining quantity.

A book refuses another book's ids, which it tells from its own by a 63-bit tag that `Book.new` draws at random. A copy of a book keeps that tag, and so knows the earlier ids. Each `add` draws another 63 bits for its id, so the original and the copy refuse each other's later ids.

An add, an amend or a cancel takes time in proportion to the logarithm of the number of levels. Replaying a million changes took a little over a second with 2,000 levels, and 4 to 5 seconds and 300 MB when nearly every order had a price of its own. An open or a listing sorts the resting orders. With a million at as many prices, an open took under 2 seconds and 100 MB more, and a listing less than that.

## The auction's rules
### How the price is chosen
The candidates are the reference price and the limit prices in the book. Of those, the book picks:
1. the one that matches the most volume,
2. then the one with the smallest imbalance,
3. then the higher of two that both leave buyers over, or the lower of two that both leave sellers over,
4. then the one nearest the reference price, and the higher of two that are equally near.

The reference competes wherever it lies, and has no other advantage. It doesn't become a level, and no other price between the levels is considered. So a book of market orders alone matches at the reference. If nothing would match, there's no price.

Volume comes first, so a far-off order that adds any still sets the price. If 1,000 are bought and 1,100 sold at market, with a reference of 100, a buy of 1 at 0.01 opens them all at 0.01.

### The open
On each side, market orders rank first, then better limits, and then earlier arrivals. An order that an amend made larger counts as arriving at that amend. The book opens at the published price, for the published volume. The first-ranked buy and sell trade the smaller of what each has left, and so on down both sides until that volume is done. If there's no price, nothing trades.

A filled order is gone, and a partly filled limit order rests with what's left, under its id, name and rank. What's left of any market order expires, even if nothing traded. If anything traded, the opening price becomes the reference. The book goes on taking orders, amends and cancels, and can be opened again.

### Amends
An amend sets what's left of a resting order, limit or market, to a new quantity, whatever has already traded. The order keeps its id, name, side and price. It also keeps its place if the quantity is smaller or the same. If it's larger, the whole order goes behind the others on the same terms, so that added shares never trade before ones that were entered earlier.

An amend is refused if the order isn't resting, or if its side's total would pass 2^63 - 1 with the new quantity in place of the old.

## What's proved
These hold for every book, after any adds, amends, cancels and opens. `stet prove` checks them, and `stet prove --list-claims` lists the claims behind them.

**Orders and levels**
- Each level's recorded quantity equals the sum of the resting orders at that level, and so do the market orders' totals. A price has a level exactly when an order rests there.
- An add is refused exactly when its side's total would pass 2^63 - 1. A cancel is refused exactly when its order isn't resting. An amend is refused exactly when its order isn't resting, or its side's total would pass 2^63 - 1 with the new quantity in place of the old.
- A refused change leaves the book unchanged. An accepted one adds, takes away or amends its own order, and no other.
- After an amend, the same id finds the order with exactly the new quantity, on its side and at its price.
- The id of an order that was cancelled, filled or expired is never given out again, so a cancel of it is refused however many orders come and go in between.
- A book refuses the ids of another book, as long as the two drew different random tags.

**The price**
- The published price is the reference or a resting order's limit, and it beats every other of those prices by the four rules in "How the price is chosen". Its volume, imbalance and pressure are those of the orders that are resting now.
- The price only leaves the reference to match more, to leave less over, or to follow the side that would be left over at the reference.
- No price matches more volume, even one that's not in the book. So there's a published price whenever anything could match.
- The published volume is enough to fill every order whose limit is better than the published price, even if the market orders on its side go first. Market orders can still be left over, when the other side has too little.

**Ranks**
- A side's listing has each of its resting orders once, with what's left of it, in rank order.
- A new order ranks behind all the others on the same terms, which are its side and its price. So does one that an amend makes larger, and any other amended order keeps its rank. So no amend puts more shares ahead of another order on those terms.
- No add, amend or cancel reorders the other orders.

**The open**
- An open gives the price and volume that were published just before. Its trades add up to that volume, and each is between a resting buy and a resting sell whose limits allow that price.
- If any of an order trades, every order that ranked ahead of it is filled in full.
- Each order's quantity before an open equals what traded, plus what expired, plus what still rests. Only market orders expire, and none is left. What rests keeps its id, side, limit and rank.
- After an open there's no price. The reference is the opening price if anything traded, and otherwise stays.

**Names in an order file**
- An add is accepted exactly when its name is new and its side has room. Once a name's order has gone, the name never has one again.
- `cancel NAME` is accepted exactly when an order of that name is resting, and takes away that order and no other.
- `amend NAME QUANTITY` is accepted exactly when that order is resting and its side has room, and sets that order's quantity and no other's.
- The name that's looked up for a trade, an expiry or a listing is that order's own.

**Output**
- A replay only exits with 0, 1 or 2 if the system has confirmed, after the last printed line, that none was lost.

**Balance and overflow**
- The tree that holds the levels stays balanced, whatever order they come and go in.
- No sum of quantities or difference of prices overflows, and no index is out of range. Three counters, of a book's orders, of the turns that rank them and of a file's lines, are checked at run time instead, and would panic at 2^63.

## What's only tested
`stet test --scripts` runs the tests, which cover the following.
- The command reads each line of the order file correctly, hands its change to the replay, and gives the right lines, messages and exit code.
- The command's lines give the same ranks, opens and listings as the library's calls. The rules on ranks and the open are proved for those calls.
- An open pairs the right buyer with the right seller, and lists its trades and expiries in the right order. How much each order trades follows from what's proved.
- `Book.new` gives each book a different tag, and a book and its copy refuse each other's later ids. Each of those fails by chance once in 2^63 pairs.
- A project that adds the library can be proved and released (test/library.sh and test/library_callers.sh).
- No name can put a control character, a space or a line break in a printed line.
- A file that grows is read to its end (test/growing.sh).
- Prices, opens and listings come out as their lines arrive on a pipe (test/live.sh).
- An add, an amend or a cancel takes about as long with many levels as with few, and an amend takes about as long in a long queue as in a short one (test/scaling.sh). Large books are listed and opened quickly (test/large_open.sh).

The tests also compare the book with a slow model after every step, and compare all that the command prints with that model, on order files that are drawn at random.

Two scripts are too slow to run with the rest. slow/full_size.sh replays a million changes, lists and opens a million orders, adds to a longer file, and releases a project for each of the library's calls. slow/many_levels.sh times adds, amends and cancels in books with very many levels or one very long queue.
