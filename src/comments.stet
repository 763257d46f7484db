// Keeps a listing's comments as they're told to a listener.
import unicode

pub type Comments { by_instruction: Map<u32, Text> }

pub fn Comments.new() -> Comments { Comments { by_instruction: Map() } }

// Returns an instruction's comments, as one sentence after another.
pub fn Comments.at(self, instruction: u32) -> Str? { (try @by_instruction.get(instruction))[..] }

// Adds a comment, which may be in any encoding, after the instruction's earlier ones.
pub fn Comments.add(edit self, instruction: u32, written: [u8]) {
  text = written.utf8_lossy()
  words = unicode.trim(text)
  if words.is_empty() { return }

  edit told = @by_instruction.get_or_insert(instruction, "")
  if not told.is_empty() { told.push(' ') }
  told.add(with_full_stop(words))
}

fn with_full_stop(words: Str) -> Text {
  if words.ends_with(".") { words } else { "{words}." }
}
