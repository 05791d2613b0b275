// Reads the lines of an order file.
import ./orders { Kind, Order, Price, Quantity, Side }

// The file chooses a name for each order, which is any word.
pub type Change =
  | add(name: Text, order: Order)
  | cancel(name: Text)
  | amend(name: Text, quantity: Quantity)

pub type Command = change(Change) | open | orders

// What `Price.read` accepts, for any message that refuses a price.
pub const price_form = "a number with at most 8 decimal places and within 92233720368 of 0"

const forms = "buy or sell with a name, a quantity and a price, amend with a name and a quantity, "
  + "cancel with a name, or open or orders alone"

pub table Mistake | message: Str {
  not_utf8        | "the line isn't UTF-8"
  bad_ending      | "lines have to end with LF or CR LF, and not with CR alone"
  bad_form        | "expected {forms}"
  bad_quantity    | "the quantity has to be a whole number from 1 to 9223372036854775807"
  bad_price       | "the price has to be the word market, or {price_form}"
}

// Returns none for a blank line or a comment.
pub fn parse_line(line: [u8]) -> Command? {
  // An editor shows what follows a CR as another line, which a comment here would swallow.
  if line.trim_chars("\r").has('\r') { fail Mistake.bad_ending }
  if line.trim_start().starts_with("#") { return none }
  text = line.utf8() else fail Mistake.not_utf8
  match text.words().list() {
    [] => none
    ["open"] => :open
    ["orders"] => :orders
    ["cancel", name] => :change(:cancel(name))
    ["amend", name, quantity] =>
      :change(:amend(name, parse_quantity(quantity) else fail Mistake.bad_quantity))
    [side, name, quantity, price] => :change(:add(name, parse_order(side, quantity, price)))
    else => fail Mistake.bad_form
  }
}

fn parse_order(side: Str, quantity: Str, price: Str) -> Order {
  Order {
    side: Side.from_name(side) else fail Mistake.bad_form,
    quantity: parse_quantity(quantity) else fail Mistake.bad_quantity,
    kind: parse_kind(price) else fail Mistake.bad_price,
  }
}

fn parse_quantity(word: Str) -> Quantity? { Quantity.of(try word.parse_digits(10)) }

fn parse_kind(word: Str) -> Kind? {
  if word == "market" { :market } else { :limit(try Price.read(word)) }
}
