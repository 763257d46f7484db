// Answers the questions about a register's value, at a part that can run.
import ./machine { Instruction, Locations, Register }
import ./outline { Outline }
import ./trails { Search }
import ./tree { Part }

// Returns the registers that control can read, once it enters a part, before it sets them or
// leaves.
pub fn needs(outline: Outline, part: Part) -> Locations {
  extent = outline.tree.extent(part)
  machine.registers_where(register => outline.demands[register].is_needed_by(extent))
}

// Returns the registers whose value can be set in a part, leave it, and then be read.
//
// If control can leave a part for more code, it can get there from each of the part's instructions,
// since an endless loop counts as a return. So whatever is set inside can leave.
pub fn gives(outline: Outline, part: Part) -> Locations {
  machine.registers_where(register => {
    outline.effects(part).1.has(machine.register(register))
      and outline.ways(part).any(to => outline.demands[register].is_wanted_at(to))
  })
}

// Returns what may have set a register last when control arrives at a part: first the caller, and
// then instructions in the listing's order.
pub fn sources_of(outline: Outline, part: Part, register: Register) -> List<u32> {
  start = outline.start_of(part)
  extent = outline.tree.extent(part)
  var ways_in = outline.trails.predecessors(start)
  if part is :region(_) {
    ways_in.retain(from => not extent.has(outline.layout.positions[from]))
  }

  var search = outline.trails.search(:backward, register)
  search.follow(ways_in)
  setters = reached_with(outline, search, register, instruction => instruction.changes())
  is_from_caller = start == 0 or (search.has_reached(0) and not setters.has(0))
  if is_from_caller { [u32(outline.routine.instructions.size)] + setters } else { setters }
}

// Returns the instructions that may read the value that a register has when control leaves a part,
// in the listing's order. At the top, it's the caller's value.
pub fn uses_of(outline: Outline, part: Part, register: Register) -> List<u32> {
  var search = outline.trails.search(:forward, register)
  if part == outline.tree.root() { search.follow([0]) } else { search.follow(outline.ways(part)) }
  reached_with(outline, search, register, instruction => instruction.reads())
}

// Lists the instructions that a search reached, and whose `effect` has the register.
fn reached_with(
  outline: Outline,
  search: Search,
  register: Register,
  effect: fn(Instruction) -> Locations,
) -> List<u32> {
  var found = List<u32>()
  for node, instruction in outline.routine.instructions {
    if search.has_reached(u32(node)) and effect(instruction).has(machine.register(register)) {
      found.push(u32(node))
    }
  }

  found
}
