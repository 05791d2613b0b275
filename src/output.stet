// The command's wording: the lines that it prints, and its messages. Only the help is elsewhere, in
// the comments on main.stet's Options, and the library words its own refusals.
import io
import system
import ../opening_price { Opening, Refusal, Remainder, Trade }
import ./order_file { Mistake }
import ./orders { Price, Side }
import ./quotes { Quote }
import ./replay { Replay }

pub const command_name = "opening-price"

// Prints what's published now.
pub fn print_indicative(line_number: Int, replay: Replay) {
  quote = replay.book.indicative() else return print(line_number, "no price")
  var text = "price {price_text(quote.price)} volume {quote.volume()} imbalance {quote.imbalance()}"
  if quote.pressure() is some(side) { text.add(" {side.name}") }
  print(line_number, text)
}

// Prints the opening price, the trades, what expired, and what's published after the open.
pub fn print_opening(line_number: Int, replay: Replay, opening: Opening) {
  proved require replay.has_names_for(opening)

  print(line_number, match opening.quote {
    some(quote) => "open price {price_text(quote.price)} volume {quote.volume()}"
    none => "open no trade"
  })

  for Trade { buyer, seller, quantity } in opening.trades {
    print(line_number, "trade {replay.name_of(buyer)} {replay.name_of(seller)} {quantity}")
  }

  for Remainder { id, order } in opening.expired {
    print(line_number, "expired {replay.name_of(id)} {order.quantity}")
  }

  print_indicative(line_number, replay)
}

// Prints the resting orders, the buys first.
pub fn print_orders(line_number: Int, replay: Replay) {
  if replay.book.entries.size() == 0 { print(line_number, "no orders") }
  for side in Side.all {
    for Remainder { id, order } in replay.book.ranked(side) {
      price = if order.kind is :limit(limit) { price_text(limit) } else { "market" }
      print(line_number, "{side.name} {replay.name_of(id)} {order.quantity} {price}")
    }
  }
}

// Every printed line passes through here, and a call would add about 1% to a replay.
inline fn print(line_number: Int, text: Str) { Console.print("{line_number}: {text}") }

fn price_text(price: Price) -> Text { price.text().without_trailing_zeros() }

// The rest are the messages for standard error.

pub fn refused(line_number: Int, refusal: Refusal) -> LogLine {
  about_line(line_number, "refused: {refusal.message}")
}

pub fn name_taken(line_number: Int) -> LogLine {
  about_line(line_number, "refused: an earlier order has that name")
}

pub fn bad_line(line_number: Int, mistake: Mistake) -> LogLine {
  about_line(line_number, explanation(mistake))
}

pub fn unreadable_input(error: io.Error) -> LogLine { "opening-price: {error}" }

pub fn lost_output(reason: system.FsError) -> LogLine {
  "opening-price: couldn't write its standard output: {reason}"
}

fn about_line(line_number: Int, message: Str) -> LogLine {
  "opening-price: line {line_number}: {system.unquoted_line(message)}"
}

// This follows the option's name in cli's message.
pub const bad_reference = "has to be {price_form}"

pub table explanation(mistake: Mistake) -> Text {
  :not_utf8     => "the line isn't UTF-8"
  :bad_ending   => "lines have to end with LF or CR LF, and not with CR alone"
  :bad_form     => "expected {forms}"
  :bad_name     => "a name can't have a control character, or any kind of space or line break"
  :bad_quantity => "the quantity has to be {quantity_form}"
  :bad_price    => "the price has to be the word market, or {price_form}"
}

// What `Price.read` accepts, for any message that refuses a price.
const price_form = "a number with at most 8 decimal places and within 92233720368 of 0, "
  + "written with no commas, and with an exponent of at most three digits if it has one"

const quantity_form = "a whole number from 1 to 9223372036854775807, written in digits alone"

const forms = "buy or sell with a name, a quantity and a price, amend with a name and a quantity, "
  + "cancel with a name, or open or orders alone"
