// Keeps a listing's comments as they're told to a listener.
import ./wording

// An answer has to be short, so long comments are told a page at a time. With the words that are
// said around it, a page comes to no more than 70.
const page_word_count = 63

// A longer word, with the spaces before it, counts as several.
const word_size = 40

pub type Comments { by_instruction: Map<u32, Text> }

pub fn Comments.new() -> Comments { Comments { by_instruction: Map() } }

// Returns an instruction's comments, as one sentence after another.
pub fn Comments.at(self, instruction: u32) -> Str? { (try @by_instruction.get(instruction))[..] }

// Adds a comment, which may be in any encoding, after the instruction's earlier ones.
pub fn Comments.add(edit self, instruction: u32, written: [u8]) {
  // No other instruction gains or loses a comment.
  claim every other: u32 { other == instruction or @at(other) == (old self).at(other) }

  words = wording.undecorated(written) else return
  edit told = @by_instruction.get_or_insert(instruction, "")
  if not told.is_empty() { told.push(' ') }
  told.add(with_full_stop(wording.spelled_out(words)))
}

// Returns the first page of some comments, and the rest. The page ends with a sentence if it can.
pub fn cut_page(told: Str) -> (Str, Str) {
  // Nothing is lost, and a page is at most 63 words of 40 bytes, and a full stop.
  claim result.0 + result.1 == told
  claim told.is_empty() or 0 < result.0.size <= 2521

  var end = 0
  for _ in 0..page_word_count { end += first_word(told[end..]).size }
  if told.get(end) == '.' { end += 1 }  // A full stop stays with its word.
  if end < told.size and told.bytes[..end + 1].find_last_bytes(". ") is some(stop) {
    end = stop + 1
  }

  (told[..end], told[end..])
}

fn first_word(text: Str) -> Str {
  longest = text.first_bytes(word_size)
  start = longest.skip(0, " ")
  longest[..start + longest.bytes[start..].find_or_end(' ')]
}

pub fn with_full_stop(words: Str) -> Text {
  if words.bytes.last() is some('.' | '?' | '!') { words } else { "{words}." }
}
