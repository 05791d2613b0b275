// What the tests of several modules share.
import ./orders { Order, Price, Side }

// Small quantities make ties common.
pub type SmallQuantity = Int where 1 <= it <= 3

pub fn limit(side: Side, quantity: Int, price: Price) -> Order {
  Order { side, quantity, kind: :limit(price) }
}

pub fn market(side: Side, quantity: Int) -> Order { Order { side, quantity, kind: :market } }

// Whether some display would split a line or a word at this character, or obey it.
pub fn is_disruptive(character: Char) -> Bool {
  Int(character) is 0..=0x20 | 0x7f..=0x9f | 0xa0 | 0x1680 | 0x2000..=0x200a | 0x2028 | 0x2029
    | 0x202f | 0x205f | 0x3000
}
