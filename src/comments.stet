// Keeps a listing's comments as they're told to a listener.
import unicode

pub type Comments { by_instruction: Map<u32, Text> }

pub fn Comments.new() -> Comments { Comments { by_instruction: Map() } }

// Returns an instruction's comments, as one sentence after another.
pub fn Comments.at(self, instruction: u32) -> Str? { (try @by_instruction.get(instruction))[..] }

// Adds a comment, which may be in any encoding, after the instruction's earlier ones.
pub fn Comments.add(edit self, instruction: u32, written: [u8]) {
  text = printable(written)
  words = unicode.trim(text)
  if words.is_empty() { return }

  edit told = @by_instruction.get_or_insert(instruction, "")
  if not told.is_empty() { told.push(' ') }
  told.add(with_full_stop(words))
}

// A control character could break an answer's line, or make the terminal rub it out.
fn printable(written: [u8]) -> Text {
  var text = ""
  for char in written.utf8_lossy().chars {
    text.push_char(if char.is_unsafe_to_print() { ' ' } else { char })
  }

  text
}

fn with_full_stop(words: Str) -> Text {
  if words.ends_with(".") { words } else { "{words}." }
}
