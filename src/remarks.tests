// Writes comments of every kind, so that a test knows what should be heard without asking the
// program.
import random { Rng }

const symbols = "!\"#$%&'()*+,-./:;<=>?@[\\]^_`\{|}~─═•→😀"
const blanks = " \t\r\u{1b}\u{a0}\u{3000}"

// Writes some words with decoration around and between them. None may begin or end with a symbol.
pub fn decorated(words: [Text], edit rng: Rng) -> Text {
  var written = ";".repeat(rng.below(4)) + blank(0, edit rng)
  for _ in 0..rng.below(3) { written.add(row(3, edit rng) + blank(0, edit rng)) }
  for index, word in words {
    if index > 0 { written.add(gap(edit rng)) }
    written.add(word)
  }

  for _ in 0..rng.below(3) { written.add(blank(0, edit rng) + row(3, edit rng)) }
  written + blank(0, edit rng)
}

// Writes a comment with no letter or digit.
pub fn wordless(edit rng: Rng) -> Text {
  List.filled_by(rng.below(6), _ => blank(0, edit rng) + row(1, edit rng)).join("")
}

fn gap(edit rng: Rng) -> Text {
  if rng.chance(0.7) { return blank(1, edit rng) }
  blank(0, edit rng) + row(4, edit rng) + blank(0, edit rng)
}

fn row(least: Int, edit rng: Rng) -> Text {
  one_of(symbols, edit rng).repeat(least + rng.below(3).pow(5))
}

fn blank(least: Size, edit rng: Rng) -> Text {
  List.filled_by(least + rng.below(3), _ => one_of(blanks, edit rng)).join("")
}

fn one_of(choices: Str, edit rng: Rng) -> Text {
  chars = choices.char_list()
  "{chars[rng.below(chars.size)]}"
}
