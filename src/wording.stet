// Puts a comment into plain words.
import unicode

// A row of one symbol is decoration if it's this long, at an end of a comment or anywhere in it.
const outer_row_size = 3
const inner_row_size = 4

// Returns a comment, which may be in any encoding, without its decoration and with one space
// between its words. Returns none if it has nothing to say.
pub fn undecorated(written: [u8]) -> Text? {
  text = printable(written)
  if not text.chars.any(is_letter_or_digit) { return none }

  var kept = "", rest = without_ends(text)
  while not rest.is_empty() {
    row = first_row(rest)
    rest = rest[row.size..]
    if row[0] != ' ' and not is_decoration(row, inner_row_size) {
      kept.add(row)
    } else if not kept.ends_with(" ") {
      kept.push(' ')
    }
  }

  kept
}

// A control character could break an answer's line, or make the terminal rub it out.
fn printable(written: [u8]) -> Text {
  claim every byte in result.bytes { byte >= ' ' }

  var text = ""
  for char in written.utf8_lossy().chars {
    text.push_char(if char.is_unsafe_to_print() or char.is_space() { ' ' } else { char })
  }

  text
}

const opening = ascii_set("; ")

// Once a row has gone, whatever was next to it is at the end.
fn without_ends(text: Str) -> Str {
  var rest = text
  loop {
    rest = rest.trim_start_chars(opening)
    row = first_row(rest)
    if not is_decoration(row, outer_row_size) { break }
    rest = rest[row.size..]
  }

  loop {
    rest = rest.trim_end()
    row = last_row(rest)
    if not is_decoration(row, outer_row_size) { return rest }
    rest = rest[..rest.size - row.size]
  }
}

// A row is one character, as many times as it comes.
fn first_row(text: Str) -> Str {
  first = text.chars.first()
  unicode.split_prefix_where(text, char => char == first).0
}

fn last_row(text: Str) -> Str {
  var before = text
  last = before.next_back()
  unicode.split_suffix_where(text, char => char == last).1
}

fn is_decoration(row: Str, least_size: Int) -> Bool {
  row.size >= least_size
    and row.char_count() >= least_size
    and not row.chars.any(is_letter_or_digit)
}

// Numerals such as ② and Ⅱ count too, so that none is dropped as decoration.
fn is_letter_or_digit(char: Char) -> Bool {
  unicode.is_letter(char)
    or unicode.category(char) is :decimal_number | :letter_number | :other_number
}

// A screen reader may skip symbols, so these are told by name.
table name_of(char: u8) -> Str? {
  '!'  => "bang"
  '"'  => "quote"
  '#'  => "hash"
  '$'  => "dollar"
  '%'  => "percent"
  '&'  => "ampersand"
  '('  => "left paren"
  ')'  => "right paren"
  '*'  => "star"
  '+'  => "plus"
  '-'  => "dash"
  '/'  => "slash"
  ';'  => "semicolon"
  '<'  => "less than"
  '='  => "equals"
  '>'  => "greater than"
  '?'  => "question mark"
  '@'  => "at sign"
  '['  => "left bracket"
  '\\' => "backslash"
  ']'  => "right bracket"
  '^'  => "caret"
  '`'  => "backtick"
  '{'  => "left brace"
  '|'  => "vertical bar"
  '}'  => "right brace"
  '~'  => "tilde"
  else => none
}

const named_symbols = ascii_set_where(char => name_of(char) is not none)

// Adds an undecorated comment to those in `kept`, with a line feed after each sentence. A full stop
// alone wouldn't show where one ends, since `a.*b` is told as "a. star b".
pub fn add_sentences(edit kept: Text, comment: Str) {
  var rest = comment
  loop {
    (word, more) = rest.cut(' ')
    body = without_punctuation(word)
    punctuation = word[body.size..]
    add_apart(edit kept, body)
    kept.add(punctuation)
    rest = more else {
      if punctuation.bytes.last() is not some('.' | '?' | '!') { kept.push('.') }
      kept.push('\n')
      return
    }

    kept.push(if ends_sentence(body, punctuation) { '\n' } else { ' ' })
  }
}

// Adds a word, and makes each of its named symbols a word by itself.
fn add_apart(edit kept: Text, word: Str) {
  var rest = word
  loop {
    size = if rest.find_in(named_symbols) is some(at) { max(at, 1) } else { rest.size }
    kept.add(rest[..size])
    rest = rest[size..]
    if rest.is_empty() { return }
    kept.push(' ')
  }
}

// Adds the next piece of what `add_sentences` wrote, with names in place of symbols.
pub fn add_named(edit told: Text, piece: Str) {
  var rest = piece
  while rest.find_in(named_symbols) is some(at) {
    told.add(rest[..at])

    // One that doesn't begin a word is a mark that ends it.
    begins_word = told.bytes.last() is none | some(' ' | '\n')
    told.add(if begins_word and name_of(rest[at]) is some(name) { name } else { rest[at..at + 1] })
    rest = rest[at + 1..]
  }

  told.add(rest)
}

const abbreviations: List<Text> = ["e.g", "i.e", "etc", "cf", "vs"]

// Whether a word ends a sentence, when more of its comment follows.
fn ends_sentence(body: Str, punctuation: Str) -> Bool {
  if punctuation != "." { return punctuation.bytes.last() is some('?' | '!') }
  (_, last) = unicode.split_suffix_where(body, char => char == '.' or is_letter_or_digit(char))
  not body.is_empty() and not abbreviations.any(short => last.equals_no_case_ascii(short))
}

const marks = ascii_set("?!")
const pauses = ascii_set(",.:")

// Leaves off the punctuation that ends a word. With no letter or digit before it, as in `$?`, a
// mark is a symbol like any other.
fn without_punctuation(word: Str) -> Str {
  unmarked = word.trim_end_chars(marks)
  (if unmarked.chars.any(is_letter_or_digit) { unmarked } else { word }).trim_end_chars(pauses)
}
