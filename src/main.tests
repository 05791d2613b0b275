// Runs the real main on a simulated machine. These tests are of its options, input and exit codes,
// and those in command/ use the same helpers to try what it prints.
import server/scenarios { CommandResult, becomes_true, run_command, start_command }

const sample = """
  # A comment, and then a blank line.

  buy ann 300 10.10
  sell bob 200 10.00
  sell cy 100 market
  sell di 50 10.05
  cancel ann

  """

const sample_prices = """
  3: no price
  4: price 10.1 volume 200 imbalance 100 buy
  5: price 10 volume 300 imbalance 0
  6: price 10 volume 300 imbalance 0
  7: no price

  """

pub fn with_tool(scene: fn()) {
  scenarios.run(main, autostart: false, files: [("orders", sample)], scene)
}

// Commas separate the lines of `orders`, and those that are `printed` from some line to the end.
pub fn expect_printed(
  reference: Str,
  orders: Str,
  printed: Str,
  exit_code: Int = 0,
  stderr: Str = "",
) {
  with_tool(() => {
    run = run_command("--reference {reference}", input: orders.replace(", ", "\n"))
    lines = run.stdout.lines()
    from = lines.find_where(line => line.cut(':').0 == printed.cut(':').0) else lines.size
    expect lines[from..].join(", ") == printed
    expect run.exit_code == exit_code and run.stderr == stderr
  })
}

test "a price is printed after each change, from a file or standard input" with scenarios {
  with_tool(() => {
    expect run_command("--reference 10 orders") == CommandResult { stdout: sample_prices }
    expect run_command("-r 10", input: sample) == CommandResult { stdout: sample_prices }
    expect run_command("-r 10 -", input: sample) == CommandResult { stdout: sample_prices }
    expect run_command("-r 10", input: "") == CommandResult {}
  })
}

test "standard input's last line is taken as it stands if it has no ending" with scenarios {
  with_tool(() => {
    expect run_command("-r 10", input: "buy a 3 10\nsell b 5 1")
      == CommandResult { stdout: "1: no price\n2: price 1 volume 3 imbalance 2 sell\n" }
  })
}

test "a named file's last line is taken as it stands if it has no ending" with scenarios {
  with_tool(() => {
    scenarios.write_file("unended", "buy a 5 10\nsell b 5 1")
    expect run_command("-r 10 unended")
      == CommandResult { stdout: "1: no price\n2: price 10 volume 5 imbalance 0\n" }
  })
}

test "a refused change is reported, publishes nothing, and the replay goes on" with scenarios {
  input = """
    buy a 5 10
    sell b 9 10
    cancel b
    cancel b
    cancel nobody
    sell b 1 10
    buy a 1 10
    buy c 9223372036854775807 10
    sell c 5 10
    """

  stdout = """
    1: no price
    2: price 10 volume 5 imbalance 4 sell
    3: no price
    9: price 10 volume 5 imbalance 0

    """

  stderr = """
    opening-price: line 4: refused: the order is unknown, or is already cancelled, filled or expired
    opening-price: line 5: refused: the order is unknown, or is already cancelled, filled or expired
    opening-price: line 6: refused: an earlier order has that name
    opening-price: line 7: refused: an earlier order has that name
    opening-price: line 8: refused: that side's total quantity would be too large

    """

  with_tool(() => {
    expect run_command("-r 10", input: input) == CommandResult { exit_code: 1, stdout, stderr }
  })
}

test "a line that can't be read stops the replay" with scenarios {
  with_tool(() => {
    expect run_command("-r 10", input: "buy a 5 10\nsell b 0 10\nsell c 5 10\n") == CommandResult {
      exit_code: 2,
      stdout: "1: no price\n",
      stderr: "opening-price: line 2: {Mistake.bad_quantity.message}\n",
    }
  })
}

test "open with more words stops the replay, and the message names each kind of line"
    with scenarios {
  expect_printed(
    "10",
    "buy a 5 10, sell b 5 10, open now, orders",
    "1: no price, 2: price 10 volume 5 imbalance 0",
    exit_code: 2,
    stderr: "opening-price: line 3: expected buy or sell with a name, a quantity and a price, "
      + "amend with a name and a quantity, cancel with a name, or open or orders alone\n",
  )
}

test "orders aren't lost in a comment that ends with a carriage return alone" with scenarios {
  with_tool(() => {
    run = run_command("-r 10", input: "# side, name, quantity, price\rbuy a 5 10\rsell b 5 10\r")
    expect run.exit_code == 2 and run.stdout == "" and run.stderr.contains("line 1: ")
  })
}

test "a name can't forge a published price" with scenarios {
  forged = "3: price 99 volume 5 imbalance 0".replace(" ", "\u{1f}")
  with_tool(() => {
    run = run_command("-r 10", input: "buy a\u{b}{forged}\u{b} 5 10\nsell b 5 10\nopen\n")
    expect run.exit_code == 2 and run.stdout == "" and run.stderr.contains("line 1: ")
    expect not run.stderr.contains("99")
  })
}

test "a name with a control character or a space stops the replay, and isn't repeated"
    with scenarios {
  line = each("sell b\u{1b}[2J 5 10", "sell b\u{a0}c 5 10", "amend a\u{0} 4", "cancel a\u{2028}")

  expect_printed(
    "10",
    "buy a 5 10, {line}, orders",
    "1: no price",
    exit_code: 2,
    stderr: "opening-price: line 2: a name can't have a control character, or any kind of space "
      + "or line break\n",
  )
}

test "a name can have accents, punctuation or CJK, and a comment can have control characters"
    with scenarios {
  expect_printed(
    "10",
    "buy Zoë/7#x 5 10, sell 株 5 10, # a\u{1b}b\u{b}c, open",
    "1: no price, 2: price 10 volume 5 imbalance 0, 4: open price 10 volume 5, "
      + "4: trade Zoë/7#x 株 5, 4: no price",
  )
}

// Whether some display would split a line or a word at this character, or obey it.
fn is_disruptive(character: Char) -> Bool {
  Int(character) is 0..=0x20 | 0x7f..=0x9f | 0xa0 | 0x1680 | 0x2000..=0x200a | 0x2028 | 0x2029
    | 0x202f | 0x205f | 0x3000
}

// Most of the odd characters are near the start of one of these blocks.
type Letter = latin(u8) | ogham(u8) | punctuation(u8) | cjk(u8) | other(Char)

fn Letter.character(self) -> Char {
  code = match self {
    :latin(n) => u32(n)
    :ogham(n) => 0x1680 + u32(n)
    :punctuation(n) => 0x2000 + u32(n)
    :cjk(n) => 0x3000 + u32(n)
    :other(character) => return character
  }

  Char.of(code) else panic("those blocks have no surrogates")
}

test "whatever a name has, no printed line can be read as more lines or more words" (
  letters: List<Letter>,
) with scenarios {
  // An LF would end the file's line, and so can't be in a name.
  name = "a{letters.map(letter => "{letter.character()}").join("")}z".replace("\n", "")
  with_tool(() => {
    run = run_command("-r 10", input: "buy {name} 5 market\nsell b 3 10\norders\nopen\n")
    expect run.stderr.chars.all(c => c is ' ' | '\n' or not is_disruptive(c))
    if name.chars.any(is_disruptive) {
      expect run.exit_code == 2 and run.stdout == ""
    } else {
      expect run.exit_code == 0
        and run.stdout.lines() == [
          "1: no price",
          "2: price 10 volume 3 imbalance 2 buy",
          "3: buy {name} 5 market",
          "3: sell b 3 10",
          "4: open price 10 volume 3",
          "4: trade {name} b 3",
          "4: expired {name} 2",
          "4: no price",
        ]
    }
  })
}

test "each kind of line takes a name with any character but a control, a space or a line break" {
  (before, after) = each(("buy", "5 10"), ("sell", "5 market"), ("amend", "5"), ("cancel", ""))
  var misread = List<Int>()
  for code in 0..=0xffff {
    character = Char.of(u32(code)) else continue
    is_read = (order_file.parse_line("{before} a{character}z {after}") catch _ { none }) is not none
    if is_read == is_disruptive(character) { misread.push(code) }
  }

  expect misread == []
}

test "the reference can be a fraction or negative" with scenarios {
  with_tool(() => {
    expect run_command("-r -0.25", input: "buy a 1 market\r\nsell b 3 market")
      == CommandResult { stdout: "1: no price\n2: price -0.25 volume 1 imbalance 2 sell\n" }
  })
}

test "a missing file or a wrong option exits with 2" with scenarios {
  with_tool(() => {
    expect run_command("-r 10 x")
      == CommandResult { exit_code: 2, stderr: "opening-price: \"x\": no such file or folder\n" }
    expect run_command("orders").exit_code == 2
    expect run_command("-r soon orders").exit_code == 2
    expect run_command("--help").stdout.contains("usage")
  })
}

test "the help names amend" with scenarios {
  with_tool(() => {
    expect run_command("--help").stdout.contains("amend NAME QUANTITY")
  })
}

test "a reference that's too far from 0 is refused with the range" with scenarios {
  with_tool(() => {
    run = run_command(each("--reference 100000000000", "--reference=-100000000000"), input: sample)
    expect run.exit_code == 2
      and run.stdout == ""
      and run.stderr.contains("within 92233720368 of 0")
  })
}

test "the reference can be at either end of the range" with scenarios {
  reference = each("92233720368.54775807", "-92233720368.54775808")
  expect_printed(
    reference,
    "buy a 1 market, sell b 1 market",
    "2: price {reference} volume 1 imbalance 0",
  )
}

test "a quantity that isn't in digits alone is told so" with scenarios {
  with_tool(() => {
    run = run_command("-r 10", input: each("buy a +5 10", "buy a 1,000 10", "amend a 5.0"))
    expect run.exit_code == 2
    expect run.stderr.contains("digits alone") and run.stderr.contains("9223372036854775807")
  })
}

test "a price with a comma or a long exponent is told how to write one" with scenarios {
  (command, input) =
    each(("-r 10", "buy a 5 1e0001"), ("-r 10", "buy a 5 1,000"), ("--reference 1e0001", ""))

  with_tool(() => {
    run = run_command(command, input: input)
    expect run.exit_code == 2
    expect run.stderr.contains(each("commas", "exponent", "8 decimal places", "92233720368"))
  })
}

test "a quantity and an exponent can start with zeros" with scenarios {
  expect_printed("10", "buy a 005 1e001, orders", "1: no price, 2: buy a 5 10")
}

type Places = Int where 0 <= it <= 12

test "wherever a price is given, it's accepted or the message names each limit that it breaks" (
  digits: Int,
  places: Places,
) with scenarios {
  price = "{digits}e-{places}"
  units = i128(digits) * 100_000_000
  scale = i128(10.pow(places))
  is_too_fine = units % scale != 0
  is_too_far = not (Int.min_value() <= units / scale <= Int.max_value())
  (command, input) = each(("-r {price}", "buy a 1 10"), ("-r 10", "buy a 1 {price}"))
  with_tool(() => {
    run = run_command(command, input: input)
    if is_too_fine or is_too_far {
      expect run.exit_code == 2 and run.stdout == ""
    } else {
      expect run == CommandResult { stdout: "1: no price\n" }
    }

    if is_too_fine { expect run.stderr.contains("at most 8 decimal places") }
    if is_too_far { expect run.stderr.contains("within 92233720368 of 0") }
  })
}

// The ways that someone might write a whole number that's in range.
data Spelling { has_plus: Bool, has_commas: Bool, has_point: Bool, exponent_digits: ExponentDigits }
type ExponentDigits = Int where 0 <= it <= 6

fn Spelling.of(self, number: Int) -> Text {
  var text: Text = if @has_plus { "+" } else { "" }
  text.add(if @has_commas { number.with_commas() } else { "{number}" })
  if @has_point { text.add(".0") }
  if @exponent_digits > 0 { text.add("e{"0".repeat(@exponent_digits)}") }
  text
}

test "however a number in range is written, it's accepted or the message says what's wrong with it" (
  drawn: u32,
  spelling: Spelling,
) with scenarios {
  number = spelling.of(Int(drawn) + 1)
  with_tool(() => {
    as_quantity =
      run_command("-r 10", input: each("buy a {number} 10", "buy a 1 10\namend a {number}"))

    if number.bytes.all(byte => byte.is_digit()) {
      expect as_quantity.exit_code == 0
    } else {
      expect as_quantity.exit_code == 2 and as_quantity.stderr.contains("in digits alone")
    }

    has_comma = number.has(',')
    has_long_exponent = spelling.exponent_digits > 3
    for as_price in [run_command("-r {number}"), run_command("-r 10", input: "buy a 1 {number}")] {
      expect as_price.exit_code == if has_comma or has_long_exponent { 2 } else { 0 }
      if has_comma { expect as_price.stderr.contains("no commas") }
      if has_long_exponent {
        expect as_price.stderr.contains("exponent of at most three digits")
      }
    }
  })
}

test "damaged input is replayed or reported, and never panics" (position: u16, new_byte: u8?)
    with scenarios {
  var input = copy sample.bytes
  index = Int(position) % input.size
  if new_byte is some(byte) { input[index] = byte } else { input.truncate(index) }
  with_tool(() => {
    scenarios.write_file("damaged", input)
    run = run_command("-r 10 damaged")
    expect run.exit_code <= 2 and (run.exit_code == 0) == run.stderr.is_empty()
  })
}

test "a reader that goes away ends the tool with 141" with scenarios {
  with_tool(() => {
    process = start_command("-r 10 orders")
    process.close_output()
    expect process.wait_for_exit(1m) == 141
  })
}

test "each change is answered before the next line comes" with scenarios {
  // What arrives, and the prices that are then due. A piece may end in the middle of a line.
  exchanges = [
    ("buy a 5 10\n", "1: no price\n"),
    ("sell b 3 10\nsell c", "2: price 10 volume 3 imbalance 2 buy\n"),
    (" 2 market\n# A comment.\n", "3: price 10 volume 5 imbalance 0\n"),
    ("cancel b\ncancel a\n", "5: price 10 volume 2 imbalance 3 buy\n6: no price\n"),
    ("open\n", "7: open no trade\n7: expired c 2\n7: no price\n"),
    ("orders\n", "8: no orders\n"),
  ]

  with_tool(() => {
    process = start_command(each("-r 10", "-r 10 -"))
    var printed = ""
    for (piece, prices) in exchanges {
      process.type_text(piece)
      printed += prices
      expect becomes_true(1s, () => process.stdout() == printed)
    }

    process.type_text("cancel a\n")
    expect becomes_true(1s, () => process.stderr().contains("line 9: refused"))
    expect process.exit_code() is none
    process.close_input()
    expect process.wait_for_exit(1s) == 1 and process.stdout() == printed
  })
}
