// Stores one instruction's comments, and cuts them into pages. No other module sees how they're
// stored.
import ./wording { Word }

// An answer has to be short, so a page has this many *slots* for words. With the words that are
// said around it, it comes to no more than 70.
const slots_per_page = 63

// In bytes. A longer word, with the space before it, takes several slots.
const slot_size = 40

// In `stored`, a line feed follows each sentence, and a space follows every other word. A full stop
// alone wouldn't show where a sentence ends, since `a.*b` is told as "a. star b".
//
// A symbol's name is stored as a *stand-in* of one byte, since names can take ten times the memory.
pub type Pages { stored: Text }

// A `?` or `!` may also stay as punctuation, so their stand-ins are control characters, which no
// undecorated comment has.
fn stand_in(symbol: u8) -> u8 {
  match symbol {
    '?' => 1
    '!' => 2
    else => symbol
  }
}

const names = names_by_stand_in()
const stand_ins = ascii_set_where(byte => not names[byte].is_empty())

fn names_by_stand_in() -> List<Text> {
  var found: List<Text> = List.filled(128, "")
  for symbol in 0..u8(128) {
    if wording.name_of(symbol) is some(name) { found[stand_in(symbol)] = name }
  }

  found
}

pub fn Pages.new() -> Pages { Pages { stored: "" } }

// Adds an undecorated comment after the earlier ones.
pub fn Pages.add(edit self, comment: Str) {
  var rest = comment
  loop {
    (written, more) = rest.cut(' ')
    word = Word(written)
    @add_word(word)
    rest = more else {
      if word.needs_full_stop() { @stored.push('.') }
      @stored.push('\n')
      return
    }

    @stored.push(if word.ends_sentence() { '\n' } else { ' ' })
  }
}

// Spaces set each named symbol apart from the rest of the word's body.
fn Pages.add_word(edit self, word: Word) {
  var rest = word.body
  while rest.find_in(wording.named_symbols) is some(at) {
    if at > 0 {
      @stored.add(rest[..at])
      @stored.push(' ')
    }

    @stored.push(stand_in(rest[at]))
    rest = rest[at + 1..]
    if not rest.is_empty() { @stored.push(' ') }
  }

  @stored.add(rest)
  @stored.add(word.punctuation)
}

// What comes after a page.
pub type Sequel = nothing | next_sentence | rest_of_sentence

pub data Page { words: Text, sequel: Sequel }
pub data NoSuchPage { page_count: Int }

// Pages count from 1.
pub fn Pages.page(self, wanted: Int) -> Page {
  // The line feeds between sentences never break an answer's line.
  claim if succeeds { not result.words.has('\n') }

  var reader = Reader(@stored), number = 0
  while not reader.told.is_empty() {
    number += 1
    if number == wanted { return first_page(reader.told) }
    reader.turn_page()
  }

  fail NoSuchPage { page_count: number }
}

// Goes through the pages, and names only the symbols that are near the one that it's on.
type Reader {
  told: Text = "",  // From the start of that page, with names in place of stand-ins.
  stored: Str,      // All that follows.
}

// `cut_page` looks at a page, and at a word as long as a page beyond it. This is more than that.
const look_ahead = 3 * slots_per_page * slot_size

fn Reader.new(stored: Str) -> Reader {
  var reader = Reader { stored }
  reader.refill()
  reader
}

fn Reader.turn_page(edit self) {
  (_, after) = cut_page(@told)
  @told.replace_range(0, @told.size - after.trim_start().size, "")
  @refill()
}

fn Reader.refill(edit self) {
  piece = @stored.first_bytes(look_ahead - @told.size)
  @stored = @stored[piece.size..]
  add_with_names(edit @told, piece)
}

fn add_with_names(edit told: Text, stored: Str) {
  var rest = stored
  while rest.find_in(stand_ins) is some(at) {
    told.add(rest[..at])
    told.add(names[rest[at]])
    rest = rest[at + 1..]
  }

  told.add(rest)
}

fn first_page(told: Str) -> Page {
  (words, after) = cut_page(told)
  Page { words: words.replace("\n", " "), sequel: sequel_of(after) }
}

fn sequel_of(after_page: Str) -> Sequel {
  if after_page.trim_start().is_empty() { return :nothing }
  if after_page.starts_with("\n") { :next_sentence } else { :rest_of_sentence }
}

// Returns the first page of some comments, and the rest. The page ends with a sentence if it can,
// and otherwise with a word, unless that word is too long for any page.
fn cut_page(told: Str) -> (Str, Str) {
  // Nothing is lost, and a page is at most 63 words of 40 bytes, and a full stop.
  claim result.0 + result.1 == told
  claim told.is_empty() or 0 < result.0.size <= 2521

  // A page that stops partway through a sentence has no whole one that it could have ended with.
  claim result.1.get(0) == '\n' or every at in 1..result.0.size { result.0[at] != '\n' }

  var end = fitting_size(told)
  reach = told.bytes.first_items(end + 1)
  if reach.find_last('\n') is some(stop) and stop > 0 {
    end = stop
  } else if reach.find_last(' ') is some(gap) and gap > 0 and first_word_fits(told[gap + 1..]) {
    end = gap
  }

  (told[..end], told[end..])
}

const breaks = ascii_set(" \n")

// Whether a page that began here would hold all of the first word.
fn first_word_fits(told: Str) -> Bool {
  told.bytes.first_items(fitting_size(told) + 1).find_in(breaks) is not none
}

// Returns how many bytes fit on a page.
fn fitting_size(told: Str) -> Int {
  var end = 0
  for _ in 0..slots_per_page { end += first_slot(told[end..]).size }

  // Punctuation stays with its word.
  if told.get(end) is some(next) and wording.is_punctuation(next) { end + 1 } else { end }
}

fn first_slot(told: Str) -> Str {
  longest = told.first_bytes(slot_size)
  start = longest.skip(0, breaks)
  longest[..start + longest.bytes[start..].find_in_or_end(breaks)]
}
