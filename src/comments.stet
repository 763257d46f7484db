// Keeps a listing's comments, and tells them a page at a time.
import ./wording

// An answer has to be short, so long comments are told a page at a time. With the words that are
// said around it, a page comes to no more than 70.
const page_word_count = 63

// A longer word, with the space before it, counts as several.
const word_size = 40

// `cut_page` looks at a page, and at a word as long as a page beyond it. This is more than that.
const look_ahead = 3 * page_word_count * word_size

pub type Comments { by_instruction: Map<u32, Text> }

pub fn Comments.new() -> Comments { Comments { by_instruction: Map() } }

// Returns an instruction's comments, with a line feed after each sentence. Their symbols aren't
// named yet, since the names can take ten times the memory.
pub fn Comments.at(self, instruction: u32) -> Str? { (try @by_instruction.get(instruction))[..] }

// Adds a comment, which may be in any encoding, after the instruction's earlier ones.
pub fn Comments.add(edit self, instruction: u32, written: [u8]) {
  // No other instruction gains or loses a comment.
  claim every other: u32 { other == instruction or @at(other) == (old self).at(other) }

  words = wording.undecorated(written) else return
  wording.add_sentences(edit @by_instruction.get_or_insert(instruction, ""), words)
}

// What comes after a page.
pub type Sequel = nothing | next_sentence | rest_of_sentence

pub data Page { words: Text, sequel: Sequel }
pub data NoSuchPage { page_count: Int }

// Returns a page of an instruction's comments, counting from 1.
pub fn page(kept: Str, wanted: Int) -> Page {
  // The line feeds between sentences never break an answer's line.
  claim if succeeds { not result.words.has('\n') }

  var unnamed = kept, told = "", number = 0
  loop {
    piece = unnamed.first_bytes(look_ahead - told.size)
    wording.add_named(edit told, piece)
    unnamed = unnamed[piece.size..]
    if told.is_empty() { fail NoSuchPage { page_count: number } }

    (words, after) = cut_page(told)
    rest = after.trim_start()
    number += 1
    if number == wanted {
      sequel: Sequel = if rest.is_empty() {
        :nothing
      } else if after.starts_with("\n") {
        :next_sentence
      } else {
        :rest_of_sentence
      }

      return Page { words: words.replace("\n", " "), sequel }
    }

    told.replace_range(0, told.size - rest.size, "")
  }
}

// Returns the first page of some comments, and the rest. The page ends with a sentence if it can,
// and otherwise with a word, unless that word is too long for any page.
fn cut_page(told: Str) -> (Str, Str) {
  // Nothing is lost, and a page is at most 63 words of 40 bytes, and a full stop.
  claim result.0 + result.1 == told
  claim told.is_empty() or 0 < result.0.size <= 2521

  // A page that stops partway through a sentence has no whole one that it could have ended with.
  claim result.1.get(0) == '\n' or every at in 1..result.0.size { result.0[at] != '\n' }

  var end = fitting_size(told)
  reach = told.bytes.first_items(end + 1)
  if reach.find_last('\n') is some(stop) and stop > 0 {
    end = stop
  } else if reach.find_last(' ') is some(gap) and gap > 0 and first_word_fits(told[gap + 1..]) {
    end = gap
  }

  (told[..end], told[end..])
}

const breaks = ascii_set(" \n")

fn first_word_fits(told: Str) -> Bool {
  told.bytes.first_items(fitting_size(told) + 1).find_in(breaks) is not none
}

fn fitting_size(told: Str) -> Int {
  var end = 0
  for _ in 0..page_word_count { end += first_word(told[end..]).size }

  // Punctuation stays with its word.
  if told.get(end) is some('.' | '?' | '!' | ',' | ':') { end + 1 } else { end }
}

fn first_word(text: Str) -> Str {
  longest = text.first_bytes(word_size)
  start = longest.skip(0, breaks)
  longest[..start + longest.bytes[start..].find_in_or_end(breaks)]
}
