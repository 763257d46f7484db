// Keeps a listing's comments, each with the instruction that it belongs to.
import ./pages { Pages }
import ./wording

pub type Comments { by_instruction: Map<u32, Pages> }

pub fn Comments.new() -> Comments { Comments { by_instruction: Map() } }

pub fn Comments.at(self, instruction: u32) -> read Pages? { @by_instruction.get(instruction) }

// Adds a comment, which may be in any encoding, after the instruction's earlier ones.
pub fn Comments.add(edit self, instruction: u32, written: [u8]) {
  // No other instruction gains or loses a comment.
  claim every other: u32 { other == instruction or @at(other) == (old self).at(other) }

  words = wording.undecorated(written) else return
  @by_instruction.get_or_insert(instruction, Pages()).add(words)
}
