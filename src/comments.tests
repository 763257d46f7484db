import random
import ./remarks

fn told(written: [u8]) -> Text? {
  var comments = Comments()
  comments.add(0, written)
  var sentences = ""
  wording.add_named(edit sentences, try comments.at(0))
  sentences.trim_suffix("\n").replace("\n", " ")
}

test told {
  " \tSkip  the HEADER \r"      => "Skip the HEADER."
  "done. "                      => "done."
  "why?"                        => "why?"
  "; r1 += 4; see: a"           => "r1 plus equals 4 semicolon see: a."
  "\u{a0}größe\u{3000}"         => "größe."
  concat(["caf".bytes, [0xe9]]) => "caf\u{fffd}."
  "; ; one"                     => "one."
  "==== --- ; one ... ***"      => "one."
  "..two.."                     => "..two.."
  "a→→→b→→→→c→→"                => "a→→→b c→→."
  "\u{feff}\u{0}0"              => "\u{feff} 0."
  "②"                           => "②."
  "-> ?"                        => none
  ""                            => none
  " \t\r"                       => none
}

test "a question mark or a bang stays only at the end of a word" {
  expect told("what?! no!! f(x)? yes") == "what?! no!! f left paren x right paren? yes."
  expect told("c!=45") == "c bang equals 45."
  expect told("(why?) a?b:c") == "left paren why question mark right paren a question mark b:c."
  expect told("!done, $? or ?") == "bang done, dollar question mark or question mark."
}

test "punctuation after a symbol stays with its name only at the end of a word" {
  expect told("i++, j--: k*.") == "i plus plus, j dash dash: k star."
  expect told("*.* a[i].next") == "star . star a left bracket i right bracket .next."
}

test "a control character counts as a space" {
  control = each("\t", "\r", "\u{0}", "\u{8}", "\u{1b}", "\u{7f}", "\u{85}", "\u{2028}", "\u{202e}")
  expect told("one{control}two") == "one two."
  expect told("{control} done. {control}") == "done."
  expect told(control) is none
}

test "any bytes are told as one printable sentence, or skipped" (written: List<u8>) {
  said = told(written) else {
    expect not written.any(byte => byte.is_letter() or byte.is_digit())
    return
  }

  expect said.chars.all(char => not char.is_unsafe_to_print())
  expect said[0] != ' ' and said[said.size - 1] is '.' | '?' | '!'
}

test "whatever its decoration, just a comment's words are heard" (seed: u64) {
  var rng = random.new(seed)
  choices: List<Text> = [
    "a", "7", "www", "0000", "größe", "語語語語", "it's", "a...b", "x___y", "1, 2",
  ]
  words = List.filled_by(rng.between(1, 6), _ => copy choices[rng.below(choices.size)])
  expect told(remarks.decorated(words, edit rng)) == "{words.join(" ")}."
  expect told(remarks.wordless(edit rng)) is none
}

test "every symbol is heard by its own name, and a sentence ends as it was written" (seed: u64) {
  var rng = random.new(seed)
  remark = remarks.sentence(rng.below(6), edit rng)
  expect told(remark.written) == remark.heard
}
