// Compares all that the command prints with the slow model. The expected text is put together here,
// without the command's own parser, names or wording.
import random
import server/scenarios { CommandResult, run_command }
import ../main { with_tool }
import ../model { Model }
import ../orders { Kind, Order, Price, Side }

// Few prices make ties common. Some are printed otherwise than they're written.
table SamplePrice | price: Price | written: Str | printed: Str {
  negative        | -0.5         | "-0.50"      | "-0.5"
  zero            | 0            | "0"          | "0"
  least           | 0.00000001   | "0.00000001" | "0.00000001"
  ten             | 10           | "10"         | "10"
  padded          | 10           | "10.00"      | "10"
  fraction        | 10.05        | "10.05"      | "10.05"
  hundred         | 100          | "100"        | "100"
}

table SampleQuantity | quantity: Int {
  one                | 1
  two                | 2
  three              | 3
  huge               | Int.max_value() - 3  // This leaves its side room for only a few more.
}

// The first few names are those that could be mistaken for each other, or for the format's words.
const odd_names: List<Text> = [
  "a", "A", "aa", "é", "amend", "cancel", "market", "open", "orders", "#a", "1", "01",
]

fn nth_name(number: u8, name_count: Int) -> Text {
  index = Int(number) % name_count
  odd_names.get(index) else "order{index}"
}

// A name is given by its number, and an order with no price is a market order.
type Line =
  | add(name: u8, Side, SampleQuantity, SamplePrice?)
  | cancel(name: u8)
  | amend(name: u8, SampleQuantity)
  | open
  | orders
  | comment
  | blank

fn written(line: Line, name_count: Int) -> Text {
  match line {
    :add(name, side, size, price) =>
      "{side.name} {nth_name(name, name_count)} {size.quantity} {price?.written else "market"}"
    :cancel(name) => "cancel {nth_name(name, name_count)}"
    :amend(name, size) => "amend {nth_name(name, name_count)} {size.quantity}"
    :open => "open"
    :orders => "orders"
    :comment => "# cancel a"
    :blank => ""
  }
}

// The model's orders are kept under the positions of their names.
type ModelReplay { model: Model, names: List<Text> = [] }

table Refused | reason: Str {
  name_taken  | "an earlier order has that name"
  not_resting | "the order is unknown, or is already cancelled, filled or expired"
  no_room     | "that side's total quantity would be too large"
}

// Does what the line says, and returns what's printed for it. It fails if that's refused.
fn ModelReplay.carry_out(edit self, line: Line, name_count: Int) -> List<Text> {
  match line {
    :add(number, side, size, price) => {
      kind: Kind = if price is some(limit) { :limit(limit.price) } else { :market }
      @add(nth_name(number, name_count), Order { side, quantity: size.quantity, kind })
    }
    :cancel(number) => @cancel(nth_name(number, name_count))
    :amend(number, size) => @amend(nth_name(number, name_count), size.quantity)
    :open => {
      opened = @open()
      return opened + [@price_line()]
    }
    :orders => return @listing()
    :comment | :blank => return []
  }

  [@price_line()]
}

fn ModelReplay.add(edit self, name: Text, order: Order) {
  if @names.has(name) { fail Refused.name_taken }
  if i128(@model.total(order.side, _ => true)) + order.quantity > Int.max_value() {
    fail Refused.no_room
  }

  @model.resting[@names.size] = order
  @names.push(name)
}

fn ModelReplay.cancel(edit self, name: Text) {
  arrival = @names.find(name) else fail Refused.not_resting
  if @model.remove(arrival) is none { fail Refused.not_resting }
}

fn ModelReplay.amend(edit self, name: Text, quantity: Int) {
  arrival = @names.find(name) else fail Refused.not_resting
  match @model.amend(arrival, quantity) {
    some(:not_resting) => fail Refused.not_resting
    some(:too_much_quantity) => fail Refused.no_room
    none => {}
  }
}

fn ModelReplay.open(edit self) -> List<Text> {
  opening = @model.open()
  var lines: List<Text> = [
    match opening.quote {
      some(q) => "open price {as_printed(q.price)} volume {min(q.demand, q.supply)}"
      none => "open no trade"
    },
  ]

  for (buyer, seller, quantity) in opening.trades {
    lines.push("trade {@names[buyer]} {@names[seller]} {quantity}")
  }

  for (arrival, order) in opening.expired {
    lines.push("expired {@names[arrival]} {order.quantity}")
  }

  lines
}

fn ModelReplay.listing(self) -> List<Text> {
  if @model.resting.is_empty() { return ["no orders"] }
  (@model.ranked(:buy) + @model.ranked(:sell)).map(arrival => {
    order = @model.resting[arrival]
    price = if order.kind is :limit(limit) { as_printed(limit) } else { "market" }
    "{order.side.name} {@names[arrival]} {order.quantity} {price}"
  })
}

fn ModelReplay.price_line(self) -> Text {
  quote = @model.indicative() else return "no price"
  price = as_printed(quote.price)
  surplus = quote.demand - quote.supply
  side = if surplus > 0 { " buy" } else if surplus < 0 { " sell" } else { "" }
  "price {price} volume {min(quote.demand, quote.supply)} imbalance {surplus.abs()}{side}"
}

fn as_printed(price: Price) -> Text {
  SamplePrice.all.first_where(sample => sample.price == price)?.printed
    else panic("every price is a sample")
}

fn modeled(lines: [Line], reference: SamplePrice, name_count: Int) -> CommandResult {
  var expected = ModelReplay { model: Model { reference: reference.price } }
  var stdout = "", stderr = ""
  for index, line in lines {
    printed = expected.carry_out(line, name_count) catch refused {
      stderr.add("opening-price: line {index + 1}: refused: {refused.reason}\n")
      continue
    }

    for text in printed { stdout.add("{index + 1}: {text}\n") }
  }

  CommandResult { exit_code: if stderr.is_empty() { 0 } else { 1 }, stdout, stderr }
}

fn expect_as_modeled(lines: [Line], reference: SamplePrice, name_count: Int) {
  input = lines.map(line => "{written(line, name_count)}\n").join("")
  with_tool(() => {
    expect run_command("-r {reference.written}", input: input)
      == modeled(lines, reference, name_count)
  })
}

test "the command prints what the model does" (lines: List<Line>, reference: SamplePrice)
    with scenarios {
  expect_as_modeled(lines, reference, name_count: odd_names.size)
}

// Generated lists are mostly short, and seldom cancel an order from among many.
test "the command prints what the model does over a long file that ends by cancelling every name" (
  seed: u64,
  reference: SamplePrice,
) with scenarios {
  name_count = 60
  has_opens = each(false, true)
  has_amends = each(false, true)
  var rng = random.new(seed), lines = List<Line>()
  for _ in 0..150 {
    name = u8(rng.below(name_count))
    side = Side.all[rng.below(2)]
    size = if rng.below(30) == 0 { SampleQuantity.huge } else { SampleQuantity.all[rng.below(3)] }
    lines.push(match rng.below(10) {
      0 => :add(name, side, size, none)
      1..=5 => :add(name, side, size, SamplePrice.all[rng.below(SamplePrice.all.size)])
      else => :cancel(name)
    })

    if has_amends { lines.push(:amend(u8(rng.below(name_count)), size)) }
    if rng.below(20) == 0 { lines.push(:orders) }
    if has_opens and rng.below(20) == 0 { lines.push(:open) }
  }

  for name in 0..name_count { lines.push(:cancel(u8(name))) }
  expect_as_modeled(lines, reference, name_count)
}

table Ending | characters: Str {
  lf         | "\n"
  cr_lf      | "\r\n"
  cr         | "\r"
}

// Each line is indented, so that a CR and a blank line's LF don't make one ending.
test "however its lines end, a file is replayed in full or the replay says where it stopped" (
  ended: List<(Line, Ending)>,
) with scenarios {
  name_count = odd_names.size
  input = ended.map(((line, ending)) => " {written(line, name_count)}{ending.characters}").join("")
  lines = ended.map(((line, _)) => line)
  with_tool(() => {
    run = run_command("-r 10", input: input)
    if run == modeled(lines, :ten, name_count) { return }

    // Only a CR alone may stop it, and all that came before is answered.
    first_cr = ended.find_where(((_, ending)) => ending == :cr)
    expect first_cr is some(at)
      and run.exit_code == 2
      and run.stdout == modeled(lines[..at], :ten, name_count).stdout
      and run.stderr.contains("line {at + 1}: ")
  })
}
