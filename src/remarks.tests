// Writes comments of every kind, so that a test knows what should be heard without asking the
// program.
import random { Rng }

const symbols = "!\"#$%&'()*+,-./:;<=>?@[\\]^_`\{|}~─═•→😀"
const blanks = " \t\r\u{1b}\u{a0}\u{3000}"

// The ASCII symbols that are told by name, as README.md lists them.
const names: List<(Text, Text)> = [
  ("!", "bang"),
  ("\"", "quote"),
  ("#", "hash"),
  ("$", "dollar"),
  ("%", "percent"),
  ("&", "ampersand"),
  ("(", "left paren"),
  (")", "right paren"),
  ("*", "star"),
  ("+", "plus"),
  ("-", "dash"),
  ("/", "slash"),
  (";", "semicolon"),
  ("<", "less than"),
  ("=", "equals"),
  (">", "greater than"),
  ("?", "question mark"),
  ("@", "at sign"),
  ("[", "left bracket"),
  ("\\", "backslash"),
  ("]", "right bracket"),
  ("^", "caret"),
  ("`", "backtick"),
  ("\{", "left brace"),
  ("|", "vertical bar"),
  ("}", "right brace"),
  ("~", "tilde"),
]

const plain_words: List<Text> = [
  "a", "never", "7", "1.5", "it's", "_p", "e, f", "to:g", "größe", "a→b",
]

pub data Remark { written: Text, heard: Text }

// Writes one sentence of words and symbols, which has no decoration.
pub fn sentence(symbol_count: Int, edit rng: Rng) -> Remark {
  var written = "x", heard = "x"
  for _ in 0..symbol_count {
    (symbol, name) = names[rng.below(names.size)]
    word = plain_words[rng.below(plain_words.size)]
    count = rng.between(1, 3)

    // It has a space on both sides or on neither, since a `?` with one after it would end its word.
    space = " ".repeat(rng.below(2))
    written.add("{space}{symbol.repeat(count)}{space}{word}")
    heard.add("{" {name}".repeat(count)} {word}")
  }

  ending = ["", ".", "?", "!"][rng.below(4)]
  Remark { written: written + ending, heard: heard + if ending == "" { "." } else { ending } }
}

// A word as it should be heard.
pub data Word { text: Text, ends_sentence: Bool }

// Writes comment lines whose sentences may be longer than a page, and whose words may fill one.
pub fn passage(edit rng: Rng) -> (Text, List<Word>) {
  var written = "", words = List<Word>()
  for _ in 0..rng.between(1, 12) {
    for _ in 0..rng.below(rng.between(1, 150)) {
      remark = inner_word(edit rng)
      written.add(remark.written + " ".repeat(1 + rng.below(2) * rng.below(50)))
      for text in remark.heard.words() { words.push(Word { text, ends_sentence: false }) }
    }

    ending = ["", ".", "?", "!"][rng.below(4)]
    written.add("end{ending}{if ending == "" or rng.chance(0.3) { "\n; " } else { " " }}")
    words.push(Word { text: "end{if ending == "" { "." } else { ending }}", ends_sentence: true })
  }

  (written, words)
}

// Some of these have a full stop or a mark, but none ends a sentence.
fn inner_word(edit rng: Rng) -> Remark {
  (written, heard): (Text, Text) = match rng.below(60) {
    0 => ("a.*b", "a. star b")
    1 => ("a ? b", "a question mark b")
    2 => ("f(x)", "f left paren x right paren")
    3 => ("c!=1", "c bang equals 1")
    4 | 5 => {
      word = ["e.g.", "I.e.", "vs.", "1.5", "so...", "a . b"][rng.below(6)]
      (word, word)
    }
    6 => {
      word = "w".repeat(40 * rng.below(rng.between(1, 63)) + 20)
      (word, word)
    }
    else => ("never", "never")
  }

  Remark { written, heard }
}

// Writes some words with decoration around and between them. None may begin or end with a symbol.
pub fn decorated(words: [Text], edit rng: Rng) -> Text {
  var written = ";".repeat(rng.below(4)) + blank(0, edit rng)
  for _ in 0..rng.below(3) { written.add(row(3, edit rng) + blank(0, edit rng)) }
  for index, word in words {
    if index > 0 { written.add(gap(edit rng)) }
    written.add(word)
  }

  for _ in 0..rng.below(3) { written.add(blank(0, edit rng) + row(3, edit rng)) }
  written + blank(0, edit rng)
}

// Writes a comment with no letter or digit.
pub fn wordless(edit rng: Rng) -> Text {
  List.filled_by(rng.below(6), _ => blank(0, edit rng) + row(1, edit rng)).join("")
}

// Writes any characters in any order, but for small ASCII letters.
pub fn jumble(size: Size, edit rng: Rng) -> Text {
  kinds: List<Text> = [symbols, blanks, "AZ07É語٣", "?!.,"]
  weights = List.filled_by(kinds.size, _ => rng.float() + 0.01)
  List
    .filled_by(size, _ => {
      kind = rng.weighted(weights) else panic("the weights are positive")
      one_of(kinds[kind], edit rng).repeat(if rng.chance(0.8) { 1 } else { rng.between(2, 5) })
    })
    .join("")
}

fn gap(edit rng: Rng) -> Text {
  if rng.chance(0.7) { return blank(1, edit rng) }
  blank(0, edit rng) + row(4, edit rng) + blank(0, edit rng)
}

fn row(least: Int, edit rng: Rng) -> Text {
  one_of(symbols, edit rng).repeat(least + rng.below(3).pow(5))
}

fn blank(least: Size, edit rng: Rng) -> Text {
  List.filled_by(least + rng.below(3), _ => one_of(blanks, edit rng)).join("")
}

fn one_of(choices: Str, edit rng: Rng) -> Text {
  chars = choices.char_list()
  "{chars[rng.below(chars.size)]}"
}
