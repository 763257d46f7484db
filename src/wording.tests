import random
import ./remarks
import ./samples { outline_of }
import ./session { last_answer, no_comment, told }

test told {
  "if (c != 45)"                     => ["if left paren c bang equals 45 right paren."]
  "if (c == 45)"                     => ["if left paren c equals equals 45 right paren."]
  "n *= 10"                          => ["n star equals 10."]
  "p = p->next_item"                 => ["p equals p dash greater than next_item."]
  "i++"                              => ["i plus plus."]
  "overflow?"                        => ["overflow?"]
  "really! größe: it's 1.5, or less" => ["really! größe: it's 1.5, or less."]
  "a === b, or ! a<b"                => ["a equals equals equals b, or bang a less than b."]
  " \tSkip  the HEADER \r"           => ["Skip the HEADER."]
  "done. "                           => ["done."]
  "why?"                             => ["why?"]
  "; r1 += 4; see: a"                => ["r1 plus equals 4 semicolon see: a."]
  "\u{a0}größe\u{3000}"              => ["größe."]
  concat(["caf".bytes, [0xe9]])      => ["caf\u{fffd}."]
  "; ; one"                          => ["one."]
  "==== --- ; one ... ***"           => ["one."]
  "..two.."                          => ["..two.."]
  "a→→→b→→→→c→→"                     => ["a→→→b c→→."]
  "\u{feff}\u{0}0"                   => ["\u{feff} 0."]
  "②"                                => ["②."]
  "-> ?"                             => []
  ""                                 => []
  " \t\r"                            => []
}

test "leaves out a comment's decoration" {
  expect last_answer(outline_of(";;;;;;;;/;; Main loop/;;/; --------/ret"), "comment")
    == "Comment: Main loop."
  rule = "; {"=".repeat(42)}"
  outline = outline_of(
    "{rule} / ;;; Wait for a key / ;; / ; +------+------+ / ; r0\tport      r1   limit / {rule} / "
      + "wait:  move r4, r0 ; . / ; --- main loop --- / again: in r5 ;    ^^^^ not yet... / "
      + "beq r5, 0, again ; ──────── / ret r5 ; the key ........ one byte"
  )

  expect last_answer(outline, "comment") == "Comment: Wait for a key. r0 port r1 limit."
  expect last_answer(outline, "line 9; comment") == "Comment: main loop. not yet."
  expect last_answer(outline, "line 10; comment") == no_comment
  expect last_answer(outline, "line 11; comment") == "Comment: the key one byte."
}

test "a question mark or a bang stays only at the end of a word" {
  expect told("what?! no!! f(x)? yes") == ["what?! no!! f left paren x right paren? yes."]
  expect told("c!=45") == ["c bang equals 45."]
  expect told("(why?) a?b:c") == ["left paren why question mark right paren a question mark b:c."]
  expect told("!done, $? or ?") == ["bang done, dollar question mark or question mark."]
}

test "punctuation after a symbol stays with its name only at the end of a word" {
  expect told("i++, j--: k*.") == ["i plus plus, j dash dash: k star."]
  expect told("*.* a[i].next") == ["star . star a left bracket i right bracket .next."]
}

test "a semicolon is dropped only at the start of a comment" {
  expect told(";n % 2 | ~m & k / 4;")
    == ["n percent 2 vertical bar tilde m ampersand k slash 4 semicolon."]
}

test "a control character counts as a space" {
  control = each("\t", "\r", "\u{0}", "\u{8}", "\u{1b}", "\u{7f}", "\u{85}", "\u{2028}", "\u{202e}")
  expect told("one{control}two") == ["one two."]
  expect told("{control} done. {control}") == ["done."]
  expect told(control).is_empty()
}

test "a line feed counts as a space too, though no comment in a listing can have one" {
  expect undecorated("\none\ntwo\n") == "one two"
  expect undecorated("\n") is none
}

test "any bytes are told as printable sentences, or skipped" (written: List<u8>) {
  said = told(written).join(" ")
  if said.is_empty() {
    expect not written.any(byte => byte.is_letter() or byte.is_digit())
    return
  }

  expect said.chars.all(char => not char.is_unsafe_to_print())
  expect said[0] != ' ' and said[said.size - 1] is '.' | '?' | '!'
}

test "whatever its decoration, just a comment's words are heard" (seed: u64) {
  var rng = random.new(seed)
  choices: List<Text> = [
    "a", "7", "www", "0000", "größe", "語語語語", "it's", "a...b", "x___y", "1, 2",
  ]
  words = List.filled_by(rng.between(1, 6), _ => copy choices[rng.below(choices.size)])
  expect told(remarks.decorated(words, edit rng)) == ["{words.join(" ")}."]
  expect told(remarks.wordless(edit rng)).is_empty()
}

test "every symbol is heard by its own name, and a sentence ends as it was written" (seed: u64) {
  var rng = random.new(seed)
  remark = remarks.sentence(rng.below(6), edit rng)
  expect told(remark.written) == [remark.heard]
}

fn letters_and_digits(text: Str) -> List<Char> {
  text.chars.filter(c => unicode.is_letter(c) or unicode.is_digit(c))
}

test "any comments are plain, and every letter and digit is heard once, in order" (seed: u64) {
  var rng = random.new(seed)
  written = List.filled_by(rng.between(1, 4), _ => remarks.jumble(rng.below(200), edit rng))
  said = told(written.join("\n")).join(" ")

  // A jumble has no small ASCII letters, and a symbol's name has nothing else.
  expect letters_and_digits(said).filter(c => c is not 'a'..='z')
    == letters_and_digits(written.join(""))
}
