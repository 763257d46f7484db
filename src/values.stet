// Answers the questions about a register's value, at a part that can run.
import ./machine { Register }
import ./outline { Outline }
import ./tree { Part }

// Returns the instructions that may read the value that a register has when control leaves a part,
// in the listing's order. At the top, it's the caller's value.
pub fn uses_of(outline: Outline, part: Part, register: Register) -> List<u32> {
  var search = outline.trails.search(register)
  if part == outline.tree.root() { search.follow([0]) } else { search.follow(outline.ways(part)) }

  var found = List<u32>()
  for node, instruction in outline.routine.instructions {
    if search.has_reached(u32(node)) and instruction.reads().has(machine.register(register)) {
      found.push(u32(node))
    }
  }

  found
}
