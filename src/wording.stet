// Puts a comment into plain words.
import unicode

// A row of one symbol is decoration if it's this long, at an end of a comment or anywhere in it.
const outer_row_size = 3
const inner_row_size = 4

// Returns a comment, which may be in any encoding, without its decoration and with one space
// between its words. Returns none if it has nothing to say.
pub fn undecorated(written: [u8]) -> Text? {
  text = printable(written)
  if not text.chars.any(is_letter_or_digit) { return none }

  var kept = "", rest = without_ends(text)
  while not rest.is_empty() {
    row = first_row(rest)
    rest = rest[row.size..]
    if row[0] != ' ' and not is_decoration(row, inner_row_size) {
      kept.add(row)
    } else if not kept.ends_with(" ") {
      kept.push(' ')
    }
  }

  kept
}

// A control character could break an answer's line, or make the terminal rub it out.
fn printable(written: [u8]) -> Text {
  claim every byte in result.bytes { byte >= ' ' }

  var text = ""
  for char in written.utf8_lossy().chars {
    text.push_char(if char.is_unsafe_to_print() or char.is_space() { ' ' } else { char })
  }

  text
}

const opening = ascii_set("; ")

// Once a row has gone, whatever was next to it is at the end.
fn without_ends(text: Str) -> Str {
  var rest = text
  loop {
    rest = rest.trim_start_chars(opening)
    row = first_row(rest)
    if not is_decoration(row, outer_row_size) { break }
    rest = rest[row.size..]
  }

  loop {
    rest = rest.trim_end()
    row = last_row(rest)
    if not is_decoration(row, outer_row_size) { return rest }
    rest = rest[..rest.size - row.size]
  }
}

// A row is one character, as many times as it comes.
fn first_row(text: Str) -> Str {
  first = text.chars.first()
  unicode.split_prefix_where(text, char => char == first).0
}

fn last_row(text: Str) -> Str {
  var before = text
  last = before.next_back()
  unicode.split_suffix_where(text, char => char == last).1
}

fn is_decoration(row: Str, least_size: Int) -> Bool {
  row.size >= least_size
    and row.char_count() >= least_size
    and not row.chars.any(is_letter_or_digit)
}

// Numerals such as ② and Ⅱ count too, so that none is dropped as decoration.
fn is_letter_or_digit(char: Char) -> Bool {
  unicode.is_letter(char)
    or unicode.category(char) is :decimal_number | :letter_number | :other_number
}

// A screen reader may skip symbols, so these are told by name.
pub table name_of(char: u8) -> Str? {
  '!'  => "bang"
  '"'  => "quote"
  '#'  => "hash"
  '$'  => "dollar"
  '%'  => "percent"
  '&'  => "ampersand"
  '('  => "left paren"
  ')'  => "right paren"
  '*'  => "star"
  '+'  => "plus"
  '-'  => "dash"
  '/'  => "slash"
  ';'  => "semicolon"
  '<'  => "less than"
  '='  => "equals"
  '>'  => "greater than"
  '?'  => "question mark"
  '@'  => "at sign"
  '['  => "left bracket"
  '\\' => "backslash"
  ']'  => "right bracket"
  '^'  => "caret"
  '`'  => "backtick"
  '{'  => "left brace"
  '|'  => "vertical bar"
  '}'  => "right brace"
  '~'  => "tilde"
  else => none
}

pub const named_symbols = ascii_set_where(char => name_of(char) is not none)

const marks = ascii_set("?!")
const pauses = ascii_set(",.:")

pub fn is_punctuation(char: u8) -> Bool { marks.has(char) or pauses.has(char) }

// The symbols in a word's body are told by name, while the punctuation that ends it stays.
pub data Word { body: Str, punctuation: Str }

// With no letter or digit before it, as in `$?`, a mark is a symbol like any other.
pub fn Word.new(written: Str) -> Word {
  unmarked = written.trim_end_chars(marks)
  before_marks = if unmarked.chars.any(is_letter_or_digit) { unmarked } else { written }
  body = before_marks.trim_end_chars(pauses)
  Word { body, punctuation: written[body.size..] }
}

const abbreviations: List<Text> = ["e.g", "i.e", "etc", "cf", "vs"]

// Whether a word ends a sentence, when more of its comment follows.
pub fn Word.ends_sentence(self) -> Bool {
  if @punctuation != "." { return @ends_with_mark() }
  (_, last) = unicode.split_suffix_where(@body, char => char == '.' or is_letter_or_digit(char))
  not @body.is_empty() and not abbreviations.any(short => last.equals_no_case_ascii(short))
}

// Whether a word gets a full stop, when it's the last of its comment.
pub fn Word.needs_full_stop(self) -> Bool {
  not @punctuation.ends_with(".") and not @ends_with_mark()
}

fn Word.ends_with_mark(self) -> Bool { @punctuation.bytes.last() is some(last) and marks.has(last) }
