// Reads Braille dots back from the screen, for the tests of what's drawn.

// The dots in each cell of a row, as bits. A letter has none.
pub fn dots_in(line: Str) -> List<Int> {
  line.char_list().map(char => if char is '⠁'..='⣿' { Int(char) - 0x2800 } else { 0 })
}
