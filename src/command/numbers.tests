// Which quantities and prices the command takes, and what it says of those that it doesn't.
import server/scenarios { CommandResult, run_command }
import ../main { expect_printed, sample, with_tool }

test "the reference can be a fraction or negative" with scenarios {
  with_tool(() => {
    expect run_command("-r -0.25", input: "buy a 1 market\r\nsell b 3 market")
      == CommandResult { stdout: "1: no price\n2: price -0.25 volume 1 imbalance 2 sell\n" }
  })
}

test "a reference that's too far from 0 is refused with the range" with scenarios {
  with_tool(() => {
    run = run_command(each("--reference 100000000000", "--reference=-100000000000"), input: sample)
    expect run.exit_code == 2
      and run.stdout == ""
      and run.stderr.contains("within 92233720368 of 0")
  })
}

test "the reference can be at either end of the range" with scenarios {
  reference = each("92233720368.54775807", "-92233720368.54775808")
  expect_printed(
    reference,
    "buy a 1 market, sell b 1 market",
    "2: price {reference} volume 1 imbalance 0",
  )
}

test "a quantity that isn't in digits alone is told so" with scenarios {
  with_tool(() => {
    run = run_command("-r 10", input: each("buy a +5 10", "buy a 1,000 10", "amend a 5.0"))
    expect run.exit_code == 2
    expect run.stderr.contains("digits alone") and run.stderr.contains("9223372036854775807")
  })
}

test "a price with a comma or a long exponent is told how to write one" with scenarios {
  (command, input) =
    each(("-r 10", "buy a 5 1e0001"), ("-r 10", "buy a 5 1,000"), ("--reference 1e0001", ""))

  with_tool(() => {
    run = run_command(command, input: input)
    expect run.exit_code == 2
    expect run.stderr.contains(each("commas", "exponent", "8 decimal places", "92233720368"))
  })
}

test "a quantity and an exponent can start with zeros" with scenarios {
  expect_printed("10", "buy a 005 1e001, orders", "1: no price, 2: buy a 5 10")
}

type Places = Int where 0 <= it <= 12

test "wherever a price is given, it's accepted or the message names each limit that it breaks" (
  digits: Int,
  places: Places,
) with scenarios {
  price = "{digits}e-{places}"
  units = i128(digits) * 100_000_000
  scale = i128(10.pow(places))
  is_too_fine = units % scale != 0
  is_too_far = not (Int.min_value() <= units / scale <= Int.max_value())
  (command, input) = each(("-r {price}", "buy a 1 10"), ("-r 10", "buy a 1 {price}"))
  with_tool(() => {
    run = run_command(command, input: input)
    if is_too_fine or is_too_far {
      expect run.exit_code == 2 and run.stdout == ""
    } else {
      expect run == CommandResult { stdout: "1: no price\n" }
    }

    if is_too_fine { expect run.stderr.contains("at most 8 decimal places") }
    if is_too_far { expect run.stderr.contains("within 92233720368 of 0") }
  })
}

// The ways that someone might write a whole number that's in range.
data Spelling { has_plus: Bool, has_commas: Bool, has_point: Bool, exponent_digits: ExponentDigits }
type ExponentDigits = Int where 0 <= it <= 6

fn Spelling.of(self, number: Int) -> Text {
  var text: Text = if @has_plus { "+" } else { "" }
  text.add(if @has_commas { number.with_commas() } else { "{number}" })
  if @has_point { text.add(".0") }
  if @exponent_digits > 0 { text.add("e{"0".repeat(@exponent_digits)}") }
  text
}

test "however a number in range is written, it's accepted or the message says what's wrong with it" (
  drawn: u32,
  spelling: Spelling,
) with scenarios {
  number = spelling.of(Int(drawn) + 1)
  with_tool(() => {
    as_quantity =
      run_command("-r 10", input: each("buy a {number} 10", "buy a 1 10\namend a {number}"))

    if number.bytes.all(byte => byte.is_digit()) {
      expect as_quantity.exit_code == 0
    } else {
      expect as_quantity.exit_code == 2 and as_quantity.stderr.contains("in digits alone")
    }

    has_comma = number.has(',')
    has_long_exponent = spelling.exponent_digits > 3
    for as_price in [run_command("-r {number}"), run_command("-r 10", input: "buy a 1 {number}")] {
      expect as_price.exit_code == if has_comma or has_long_exponent { 2 } else { 0 }
      if has_comma { expect as_price.stderr.contains("no commas") }
      if has_long_exponent {
        expect as_price.stderr.contains("exponent of at most three digits")
      }
    }
  })
}
