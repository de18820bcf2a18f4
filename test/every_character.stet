// Puts every Unicode character in a text, since reading one relies on facts about Unicode's tables,
// such as that no letter folds to nothing.

import respace { Restorer }

fn main() {
  restorer = Restorer.new([("a", 1)])
  for code in 0..=0x10_ffff {
    char = Char.of(u32(code)) else continue
    text = "{char}a{char}"
    if restorer.restore(text).replace(" ", "") != text.replace(" ", "") {
      panic("U+{code.hex(4)} wasn't kept")
    }
  }
}
