// What the tests of several modules share.

// Whether some display would split a line or a word at this character, or obey it.
pub fn is_disruptive(character: Char) -> Bool {
  Int(character) is 0..=0x20 | 0x7f..=0x9f | 0xa0 | 0x1680 | 0x2000..=0x200a | 0x2028 | 0x2029
    | 0x202f | 0x205f | 0x3000
}
