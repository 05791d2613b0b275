// Runs the real main on a simulated machine. These tests are of its options, input and exit codes,
// and those in command/ use the same helpers to try what it prints.
import server/scenarios { CommandResult, becomes_true, run_command, start_command }

pub const sample = """
  # A comment, and then a blank line.

  buy ann 300 10.10
  sell bob 200 10.00
  sell cy 100 market
  sell di 50 10.05
  cancel ann

  """

const sample_prices = """
  3: no price
  4: price 10.1 volume 200 imbalance 100 buy
  5: price 10 volume 300 imbalance 0
  6: price 10 volume 300 imbalance 0
  7: no price

  """

pub fn with_tool(scene: fn()) {
  scenarios.run(main, autostart: false, files: [("orders", sample)], scene)
}

// Commas separate the lines of `orders`, and those that are `printed` from some line to the end.
pub fn expect_printed(
  reference: Str,
  orders: Str,
  printed: Str,
  exit_code: Int = 0,
  stderr: Str = "",
) {
  with_tool(() => {
    run = run_command("--reference {reference}", input: orders.replace(", ", "\n"))
    lines = run.stdout.lines()
    from = lines.find_where(line => line.cut(':').0 == printed.cut(':').0) else lines.size
    expect lines[from..].join(", ") == printed
    expect run.exit_code == exit_code and run.stderr == stderr
  })
}

test "a price is printed after each change, from a file or standard input" with scenarios {
  with_tool(() => {
    expect run_command("--reference 10 orders") == CommandResult { stdout: sample_prices }
    expect run_command("-r 10", input: sample) == CommandResult { stdout: sample_prices }
    expect run_command("-r 10 -", input: sample) == CommandResult { stdout: sample_prices }
    expect run_command("-r 10", input: "") == CommandResult {}
  })
}

test "standard input's last line is taken as it stands if it has no ending" with scenarios {
  with_tool(() => {
    expect run_command("-r 10", input: "buy a 3 10\nsell b 5 1")
      == CommandResult { stdout: "1: no price\n2: price 1 volume 3 imbalance 2 sell\n" }
  })
}

test "a named file's last line is taken as it stands if it has no ending" with scenarios {
  with_tool(() => {
    scenarios.write_file("unended", "buy a 5 10\nsell b 5 1")
    expect run_command("-r 10 unended")
      == CommandResult { stdout: "1: no price\n2: price 10 volume 5 imbalance 0\n" }
  })
}

test "a refused change is reported, publishes nothing, and the replay goes on" with scenarios {
  input = """
    buy a 5 10
    sell b 9 10
    cancel b
    cancel b
    cancel nobody
    sell b 1 10
    buy a 1 10
    buy c 9223372036854775807 10
    sell c 5 10
    """

  stdout = """
    1: no price
    2: price 10 volume 5 imbalance 4 sell
    3: no price
    9: price 10 volume 5 imbalance 0

    """

  stderr = """
    opening-price: line 4: refused: the order is unknown, or is already cancelled, filled or expired
    opening-price: line 5: refused: the order is unknown, or is already cancelled, filled or expired
    opening-price: line 6: refused: an earlier order has that name
    opening-price: line 7: refused: an earlier order has that name
    opening-price: line 8: refused: that side's total quantity would be too large

    """

  with_tool(() => {
    expect run_command("-r 10", input: input) == CommandResult { exit_code: 1, stdout, stderr }
  })
}

test "a line that can't be read stops the replay" with scenarios {
  with_tool(() => {
    expect run_command("-r 10", input: "buy a 5 10\nsell b 0 10\nsell c 5 10\n") == CommandResult {
      exit_code: 2,
      stdout: "1: no price\n",
      stderr: "opening-price: line 2: {output.explanation(:bad_quantity)}\n",
    }
  })
}

test "a line that can't be read gives 2, even after a refusal" with scenarios {
  with_tool(() => {
    run = run_command("-r 10", input: "cancel z\nbuy a 5 10\nbogus\nsell b 5 10\n")
    expect run.exit_code == 2 and run.stdout == "2: no price\n"
    expect run.stderr.lines() == [
      "opening-price: line 1: refused: {Refusal.not_resting.message}",
      "opening-price: line 3: {output.explanation(:bad_form)}",
    ]
  })
}

test "a line with several mistakes is told of one" with scenarios {
  (line, mistake): (Str, Mistake) = each(
    ("hold a\u{1b} 0 x", :bad_form),
    ("buy a\u{1b} 0 x", :bad_quantity),
    ("buy a\u{1b} 1 x", :bad_price),
    ("amend a\u{1b} 0", :bad_name),
  )

  with_tool(() => {
    expect run_command("-r 10", input: line) == CommandResult {
      exit_code: 2,
      stderr: "opening-price: line 1: {output.explanation(mistake)}\n",
    }
  })
}

test "open with more words stops the replay, and the message names each kind of line"
    with scenarios {
  expect_printed(
    "10",
    "buy a 5 10, sell b 5 10, open now, orders",
    "1: no price, 2: price 10 volume 5 imbalance 0",
    exit_code: 2,
    stderr: "opening-price: line 3: expected buy or sell with a name, a quantity and a price, "
      + "amend with a name and a quantity, cancel with a name, or open or orders alone\n",
  )
}

test "orders aren't lost in a comment that ends with a carriage return alone" with scenarios {
  with_tool(() => {
    run = run_command("-r 10", input: "# side, name, quantity, price\rbuy a 5 10\rsell b 5 10\r")
    expect run.exit_code == 2 and run.stdout == "" and run.stderr.contains("line 1: ")
  })
}

test "a missing file or a wrong option exits with 2" with scenarios {
  with_tool(() => {
    expect run_command("-r 10 x")
      == CommandResult { exit_code: 2, stderr: "opening-price: \"x\": no such file or folder\n" }
    expect run_command("orders").exit_code == 2
    expect run_command("-r soon orders").exit_code == 2
    expect run_command("--help").stdout.contains("usage")
  })
}

test "the help names amend" with scenarios {
  with_tool(() => {
    expect run_command("--help").stdout.contains("amend NAME QUANTITY")
  })
}

test "damaged input is replayed or reported, and never panics" (position: u16, new_byte: u8?)
    with scenarios {
  var input = copy sample.bytes
  index = Int(position) % input.size
  if new_byte is some(byte) { input[index] = byte } else { input.truncate(index) }
  with_tool(() => {
    scenarios.write_file("damaged", input)
    run = run_command("-r 10 damaged")
    expect run.exit_code <= 2 and (run.exit_code == 0) == run.stderr.is_empty()
  })
}

test "a reader that goes away ends the tool with 141" with scenarios {
  with_tool(() => {
    process = start_command("-r 10 orders")
    process.close_output()
    expect process.wait_for_exit(1m) == 141
  })
}

test "each change is answered before the next line comes" with scenarios {
  // What arrives, and the prices that are then due. A piece may end in the middle of a line.
  exchanges = [
    ("buy a 5 10\n", "1: no price\n"),
    ("sell b 3 10\nsell c", "2: price 10 volume 3 imbalance 2 buy\n"),
    (" 2 market\n# A comment.\n", "3: price 10 volume 5 imbalance 0\n"),
    ("cancel b\ncancel a\n", "5: price 10 volume 2 imbalance 3 buy\n6: no price\n"),
    ("open\n", "7: open no trade\n7: expired c 2\n7: no price\n"),
    ("orders\n", "8: no orders\n"),
  ]

  with_tool(() => {
    process = start_command(each("-r 10", "-r 10 -"))
    var printed = ""
    for (piece, prices) in exchanges {
      process.type_text(piece)
      printed += prices
      expect becomes_true(1s, () => process.stdout() == printed)
    }

    process.type_text("cancel a\n")
    expect becomes_true(1s, () => process.stderr().contains("line 9: refused"))
    expect process.exit_code() is none
    process.close_input()
    expect process.wait_for_exit(1s) == 1 and process.stdout() == printed
  })
}
