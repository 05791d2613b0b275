// Reads the lines of an order file.
import ./orders { Kind, Order, Price, Quantity, Side }

// The file chooses a name for each order. Names are printed as they are, so one can't have anything
// that a display might split a line or a word at, or that a terminal might obey.
pub type Name = Text where it.chars.all(c => not is_control(c) and not c.is_space())

fn is_control(character: Char) -> Bool { Int(character) is 0..=0x1f | 0x7f..=0x9f }

pub type Change =
  | add(name: Name, order: Order)
  | cancel(name: Name)
  | amend(name: Name, quantity: Quantity)

pub type Command = change(Change) | open | orders

pub type Mistake = not_utf8 | bad_ending | bad_form | bad_name | bad_quantity | bad_price

// Returns none for a blank line or a comment. Of several mistakes, it fails with the first that it
// comes to, so the order in which it reads the words decides the message.
pub fn parse_line(line: [u8]) -> Command? {
  // An editor shows what follows a CR as another line, which a comment here would swallow.
  if line.trim_chars("\r").has('\r') { fail Mistake.bad_ending }
  if line.trim_start().starts_with("#") { return none }
  text = line.utf8() else fail Mistake.not_utf8
  match text.words().list() {
    [] => none
    ["open"] => :open
    ["orders"] => :orders
    ["cancel", name] => :change(:cancel(parse_name(name)))
    ["amend", name, quantity] => :change(:amend(parse_name(name), parse_quantity(quantity)))
    [side, name, quantity, price] => {
      order = Order {
        side: parse_side(side),
        quantity: parse_quantity(quantity),
        kind: parse_kind(price),
      }

      :change(:add(parse_name(name), order))
    }
    else => fail Mistake.bad_form
  }
}

// Each of these reads one word, and fails with that word's own mistake.

fn parse_side(word: Str) -> Side { Side.from_name(word) else fail Mistake.bad_form }

fn parse_name(word: Str) -> Name { Name.of(word) else fail Mistake.bad_name }

fn parse_quantity(word: Str) -> Quantity {
  number = word.parse_digits(10) else fail Mistake.bad_quantity
  Quantity.of(number) else fail Mistake.bad_quantity
}

fn parse_kind(word: Str) -> Kind {
  if word == "market" { :market } else { :limit(Price.read(word) else fail Mistake.bad_price) }
}
