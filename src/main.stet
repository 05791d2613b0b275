// opening-price --reference PRICE [FILE]
//
// Replays an order file, and prints the indicative opening price after each change.

must be proved
must only panic explicitly

import cli
import io
import system { Stdout }
import ../opening_price { Refusal }
import ./input
import ./order_file { Command, Mistake }
import ./orders { Price }
import ./output
import ./replay { NameTaken, Replay }

// Replays an order file, and prints the indicative opening price after each change. Each line is
// "buy NAME QUANTITY PRICE", "sell NAME QUANTITY PRICE", "amend NAME QUANTITY" or "cancel NAME".
// A PRICE may be "market". The line "open" opens the auction and prints its trades, and "orders"
// lists the resting orders.
data Options {
  file: cli.FileOrDash?,  // the order file, or else standard input
  reference: Reference,   // a candidate price, such as the previous close, which breaks ties
}

Options is cli.Cli { file as "FILE", reference as "-r --reference PRICE" }

// This isn't a plain Price, because cli's message for one leaves out the range.
data Reference { price: Price }

Reference is Shown {
  fn text(self) -> Text { @price.text() }
}

Reference is FromText {
  misfit = output.bad_reference

  fn read(text: Str) -> Reference? { Reference { price: try Price.read(text) } }
}

const exit_refused: u8 = 1
const exit_bad_input: u8 = 2
const exit_lost_output: u8 = 101
const exit_reader_gone: u8 = 141

fn main() -> u8 {
  // An exit code of 0, 1 or 2 means that all the output was written.
  claim if result <= exit_bad_input {
    after Console.print(_) returned _ { Stdout.flush returned :done }
  }

  exit_code = run()
  match Stdout.flush() {
    :done => exit_code
    :failed(:closed) => exit_reader_gone
    :failed(reason) => io.report(exit_lost_output, output.lost_output(reason))
  }
}

fn run() -> u8 {
  options = cli.read<Options>(output.command_name) catch e { return cli.report(e) }
  replay_file(options.file?.path(), options.reference.price) catch e {
    io.report(exit_bad_input, match e {
      BadLine(bad) => output.bad_line(bad.line_number, bad.mistake)
      io.Error(error) => output.unreadable_input(error)
    })
  }
}

data BadLine { line_number: Int, mistake: Mistake }

// Goes on after a refused change, and returns the exit code. It fails at a line that it can't read,
// since every later price might be wrong.
fn replay_file(path: Path?, reference: Price) -> u8 {
  var replay = Replay.new(reference), exit_code: u8 = 0
  input.for_each_line(path, (line_number, line) => {
    parsed = order_file.parse_line(line) catch mistake { fail BadLine { line_number, mistake } }
    command = parsed else return
    obey(edit replay, line_number, command) catch e {
      exit_code = io.report(exit_refused, match e {
        Refusal(refusal) => output.refused(line_number, refusal)
        NameTaken(_) => output.name_taken(line_number)
      })
    }
  })

  exit_code
}

fn obey(edit replay: Replay, line_number: Int, command: Command) {
  match command {
    :change(change) => {
      replay.apply(change)
      output.print_indicative(line_number, replay)
    }
    :open => {
      opening = replay.open()
      output.print_opening(line_number, replay, opening)
    }
    :orders => output.print_orders(line_number, replay)
  }
}
