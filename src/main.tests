// These tests run the real main on a simulated machine.
import server/scenarios { CommandResult, becomes_true, run_command, start_command }

const sample = """
  # A comment, and then a blank line.

  buy ann 300 10.10
  sell bob 200 10.00
  sell cy 100 market
  sell di 50 10.05
  cancel ann

  """

const sample_prices = """
  3: no price
  4: price 10.1 volume 200 imbalance 100 buy
  5: price 10 volume 300 imbalance 0
  6: price 10 volume 300 imbalance 0
  7: no price

  """

fn with_tool(scene: fn()) {
  scenarios.run(main, autostart: false, files: [("orders", sample)], scene)
}

test "a price is printed after each change, from a file or standard input" with scenarios {
  with_tool(() => {
    expect run_command("--reference 10 orders") == CommandResult { stdout: sample_prices }
    expect run_command("-r 10", input: sample) == CommandResult { stdout: sample_prices }
    expect run_command("-r 10 -", input: sample) == CommandResult { stdout: sample_prices }
    expect run_command("-r 10", input: "") == CommandResult {}
  })
}

test "the reference can be a fraction or negative" with scenarios {
  with_tool(() => {
    expect run_command("-r -0.25", input: "buy a 1 market\r\nsell b 3 market")
      == CommandResult { stdout: "1: no price\n2: price -0.25 volume 1 imbalance 2 sell\n" }
  })
}

test "a refused change is reported, publishes nothing, and the replay goes on" with scenarios {
  input = """
    buy a 5 10
    sell b 9 10
    cancel b
    cancel b
    cancel nobody
    sell b 1 10
    buy a 1 10
    buy c 9223372036854775807 10
    sell c 5 10
    """

  stdout = """
    1: no price
    2: price 10 volume 5 imbalance 4 sell
    3: no price
    9: price 10 volume 5 imbalance 0

    """

  stderr = """
    opening-price: line 4: refused: the order is unknown, or is already cancelled
    opening-price: line 5: refused: the order is unknown, or is already cancelled
    opening-price: line 6: refused: an earlier order has that name
    opening-price: line 7: refused: an earlier order has that name
    opening-price: line 8: refused: that side's total quantity would be too large

    """

  with_tool(() => {
    expect run_command("-r 10", input: input) == CommandResult { exit_code: 1, stdout, stderr }
  })
}

test "a line that can't be read stops the replay" with scenarios {
  with_tool(() => {
    expect run_command("-r 10", input: "buy a 5 10\nsell b 0 10\nsell c 5 10\n") == CommandResult {
      exit_code: 2,
      stdout: "1: no price\n",
      stderr: "opening-price: line 2: {Mistake.bad_quantity.message}\n",
    }
  })
}

test "a missing file or a wrong option exits with 2" with scenarios {
  with_tool(() => {
    expect run_command("-r 10 x")
      == CommandResult { exit_code: 2, stderr: "opening-price: \"x\": no such file or folder\n" }
    expect run_command("orders").exit_code == 2
    expect run_command("-r soon orders").exit_code == 2
    expect run_command("--help").stdout.contains("usage")
  })
}

test "damaged input is replayed or reported, and never panics" (position: u16, new_byte: u8?)
    with scenarios {
  var input = copy sample.bytes
  index = Int(position) % input.size
  if new_byte is some(byte) { input[index] = byte } else { input.truncate(index) }
  with_tool(() => {
    scenarios.write_file("damaged", input)
    run = run_command("-r 10 damaged")
    expect run.exit_code <= 2 and (run.exit_code == 0) == run.stderr.is_empty()
  })
}

test "a reader that goes away ends the tool with 141" with scenarios {
  with_tool(() => {
    process = start_command("-r 10 orders")
    process.close_output()
    expect process.wait_for_exit(1m) == 141
  })
}

test "each change is answered before the next line comes" with scenarios {
  // What arrives, and the prices that are then due. A piece may end in the middle of a line.
  exchanges = [
    ("buy a 5 10\n", "1: no price\n"),
    ("sell b 3 10\nsell c", "2: price 10 volume 3 imbalance 2 buy\n"),
    (" 2 market\n# A comment.\n", "3: price 10 volume 5 imbalance 0\n"),
    ("cancel b\ncancel a\n", "5: price 10 volume 2 imbalance 3 buy\n6: no price\n"),
  ]

  with_tool(() => {
    process = start_command(each("-r 10", "-r 10 -"))
    var printed = ""
    for (piece, prices) in exchanges {
      process.type_text(piece)
      printed += prices
      expect becomes_true(1s, () => process.stdout() == printed)
    }

    process.type_text("cancel a\n")
    expect becomes_true(1s, () => process.stderr().contains("line 7: refused"))
    expect process.exit_code() is none
    process.close_input()
    expect process.wait_for_exit(1s) == 1 and process.stdout() == printed
  })
}
