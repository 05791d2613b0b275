// Which names the command takes, and that none of them can forge what it prints.
import server/scenarios { run_command }
import ../helpers { is_disruptive }
import ../main { expect_printed, with_tool }

test "a name can't forge a published price" with scenarios {
  forged = "3: price 99 volume 5 imbalance 0".replace(" ", "\u{1f}")
  with_tool(() => {
    run = run_command("-r 10", input: "buy a\u{b}{forged}\u{b} 5 10\nsell b 5 10\nopen\n")
    expect run.exit_code == 2 and run.stdout == "" and run.stderr.contains("line 1: ")
    expect not run.stderr.contains("99")
  })
}

test "a name with a control character or a space stops the replay, and isn't repeated"
    with scenarios {
  line = each("sell b\u{1b}[2J 5 10", "sell b\u{a0}c 5 10", "amend a\u{0} 4", "cancel a\u{2028}")

  expect_printed(
    "10",
    "buy a 5 10, {line}, orders",
    "1: no price",
    exit_code: 2,
    stderr: "opening-price: line 2: a name can't have a control character, or any kind of space "
      + "or line break\n",
  )
}

test "a name can have accents, punctuation or CJK, and a comment can have control characters"
    with scenarios {
  expect_printed(
    "10",
    "buy Zoë/7#x 5 10, sell 株 5 10, # a\u{1b}b\u{b}c, open",
    "1: no price, 2: price 10 volume 5 imbalance 0, 4: open price 10 volume 5, "
      + "4: trade Zoë/7#x 株 5, 4: no price",
  )
}

// Most of the odd characters are near the start of one of these blocks.
type Letter = latin(u8) | ogham(u8) | punctuation(u8) | cjk(u8) | other(Char)

fn Letter.character(self) -> Char {
  code = match self {
    :latin(n) => u32(n)
    :ogham(n) => 0x1680 + u32(n)
    :punctuation(n) => 0x2000 + u32(n)
    :cjk(n) => 0x3000 + u32(n)
    :other(character) => return character
  }

  Char.of(code) else panic("those blocks have no surrogates")
}

test "whatever a name has, no printed line can be read as more lines or more words" (
  letters: List<Letter>,
) with scenarios {
  // An LF would end the file's line, and so can't be in a name.
  name = "a{letters.map(letter => "{letter.character()}").join("")}z".replace("\n", "")
  with_tool(() => {
    run = run_command("-r 10", input: "buy {name} 5 market\nsell b 3 10\norders\nopen\n")
    expect run.stderr.chars.all(c => c is ' ' | '\n' or not is_disruptive(c))
    if name.chars.any(is_disruptive) {
      expect run.exit_code == 2 and run.stdout == ""
    } else {
      expect run.exit_code == 0
        and run.stdout.lines() == [
          "1: no price",
          "2: price 10 volume 3 imbalance 2 buy",
          "3: buy {name} 5 market",
          "3: sell b 3 10",
          "4: open price 10 volume 3",
          "4: trade {name} b 3",
          "4: expired {name} 2",
          "4: no price",
        ]
    }
  })
}
