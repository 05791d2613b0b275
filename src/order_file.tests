import ./helpers { is_disruptive }

expect parse_line("buy b1 100 10.05")
  == :change(:add("b1", Order { side: :buy, quantity: 100, kind: :limit(10.05) }))

expect parse_line("  sell\ts1  7 market ")
  == :change(:add("s1", Order { side: :sell, quantity: 7, kind: :market }))

expect parse_line("cancel b1") == :change(:cancel("b1"))
expect parse_line("amend b1 7") == :change(:amend("b1", 7))
expect parse_line("open") == :open
expect parse_line(" orders ") == :orders

test "a single word is a mistake with more after it, and can still be a name" {
  word = each("open", "orders")
  expect parse_line("{word} {each("now", "a 1", "a 1 2", "# now")}") fails :bad_form
  expect parse_line("cancel {word}") == :change(:cancel(word))
}

test "blank lines and comments are skipped" {
  expect parse_line(each("", " \t", "# buy b1 1 1", "  #x")) is none
}

test "each kind of mistake is named" {
  expect parse_line([0xff]) fails :not_utf8
  expect parse_line(
    each("cancel", "cancel a b", "buy a 1", "buy a 1 2 3", "hold a 1 2")
  ) fails :bad_form
  expect parse_line(each("amend", "amend a", "amend a 5 10", "amend a 5 10 1")) fails :bad_form
}

test "a carriage return is a mistake inside a line, but not at either end" {
  expect parse_line(each("# x\rcancel a", "cancel a\rcancel b", "cancel\ra")) fails :bad_ending
  expect parse_line(each("cancel a\r", "\rcancel a")) == :change(:cancel("a"))
}

test "each kind of line takes a name with any character but a control, a space or a line break" {
  (before, after) = each(("buy", "5 10"), ("sell", "5 market"), ("amend", "5"), ("cancel", ""))
  var misread = List<Int>()
  for code in 0..=0xffff {
    character = Char.of(u32(code)) else continue
    is_read = (parse_line("{before} a{character}z {after}") catch _ { none }) is not none
    if is_read == is_disruptive(character) { misread.push(code) }
  }

  expect misread == []
}

test "a quantity is a whole number that's at least 1, and fits" {
  quantity = each("0", "-1", "1.5", "many", "9223372036854775808")
  expect parse_line("buy a {quantity} 10") fails :bad_quantity
  expect parse_line("amend a {quantity}") fails :bad_quantity
}

test "a price is never rounded or cut down" {
  price = each("1.000000001", "92233720369", "1,5", "MARKET", ".", "nan")
  expect parse_line("buy a 1 {price}") fails :bad_price
}

test "a price may have a sign, an exponent or spare zeros" {
  price = each("0.5", "+0.5", ".5", "5e-1", "0.500000000")
  expect parse_line("buy a 1 {price}")
    == :change(:add("a", Order { side: :buy, quantity: 1, kind: :limit(0.5) }))
}

test "a price is refused just past either end of its range" {
  expect parse_line("buy a 1 {each("92233720368.54775807", "-92233720368.54775808")}") succeeds
  expect parse_line(
    "buy a 1 {each("92233720368.54775808", "-92233720368.54775809")}"
  ) fails :bad_price
}

test "every order can be written in a file" (order: Order) {
  price = if order.kind is :limit(limit) { limit.text() } else { "market" }
  expect parse_line("{order.side.name} a {order.quantity} {price}") == :change(:add("a", order))
}
