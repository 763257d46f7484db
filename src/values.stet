// Answers the questions about a register's value, at a part that can run.
import ./demand { needs_are_exact }
import ./machine { Instruction, Locations, Register }
import ./outline { Outline }
import ./paths { carries, carries_from_any, is_needed, is_wanted, reads, sets }
import ./rules { can_step, is_in }
import ./trails { Search }
import ./tree { Part }
import ./walks { can_run, runs_on }

// Control can take this step out of a part. An instruction that jumps to itself leaves and arrives.
spec fn is_step_out(outline: Outline, part: Part, from: u32, to: u32) -> Bool {
  can_step(outline.routine.flow, from, to)
    and holds(outline, part, from)
    and (part is :instruction(_) or not holds(outline, part, to))
}

spec fn is_step_in(outline: Outline, part: Part, from: u32, to: u32) -> Bool {
  can_step(outline.routine.flow, from, to)
    and holds(outline, part, to)
    and (part is :instruction(_) or not holds(outline, part, from))
}

spec fn holds(outline: Outline, part: Part, node: u32) -> Bool {
  outline.layout.positions.get(node) is some(at)
    and tree.bounds(outline.tree.extents, part).0 <= at < tree.bounds(outline.tree.extents, part).1
}

spec fn leaves_for(outline: Outline, part: Part, to: u32) -> Bool {
  any from: u32 { is_step_out(outline, part, from, to) }
}

spec fn arrives_from(outline: Outline, part: Part, from: u32) -> Bool {
  any to: u32 { is_step_in(outline, part, from, to) }
}

// Returns the registers that control can read, once it enters a part, before it sets them or
// leaves.
pub fn needs(outline: Outline, part: Part) -> Locations {
  require outline.is_live(part)
  claim every register: Register {
    result.has(machine.register(register))
      == is_needed(outline.routine, outline.layout, outline.tree.extent(part), register)
  }

  extent = outline.tree.extent(part)
  prove every register: Register {
    outline.demands[register].is_needed_by(extent)
      == is_needed(outline.routine, outline.layout, extent, register)
  } by {
    needs_are_exact(outline.demands[register], outline.routine, outline.layout, register, extent)
  }

  machine.registers_where(register => outline.demands[register].is_needed_by(extent))
}

// Returns the registers whose value can be set in a part, leave it, and then be read.
//
// If control can leave a part for more code, it can get there from each of the part's instructions,
// since an endless loop counts as a return. So whatever is set inside can leave.
pub fn gives(outline: Outline, part: Part) -> Locations {
  require outline.is_live(part)
  claim every register: Register {
    result.has(machine.register(register))
      == (outline.effects(part).changes.has(machine.register(register))
        and is_read_after(outline, part, register))
  }

  changes = outline.effects(part).changes
  machine.registers_where(register => {
    changes.has(machine.register(register)) and is_wanted_after(outline, part, register)
  })
}

fn is_wanted_after(outline: Outline, part: Part, register: Register) -> Bool {
  require outline.is_live(part)
  claim result == is_read_after(outline, part, register)

  ways = ways_out(outline, part)
  prove every to in ways { can_run(outline.routine.flow, to) } by {
    prove every from: u32 {
      if is_step_out(outline, part, from, to) { can_run(outline.routine.flow, to) }
    } by {
      runs_on(outline.routine.flow, from, to)
    }
  }

  prove outline.demands[register].is_of(outline.routine, outline.layout, register)
  ways.any(to => outline.demands[register].is_wanted_at(to))
}

spec fn is_read_after(outline: Outline, part: Part, register: Register) -> Bool {
  opaque
  any to: u32 {
    leaves_for(outline, part, to) and is_wanted(outline.routine, register, to)
  }
}

fn ways_out(outline: Outline, part: Part) -> [u32] {
  require outline.is_live(part)
  claim every to: u32 { result.has(to) == leaves_for(outline, part, to) }

  outline.ways(part)
}

fn ways_in(outline: Outline, part: Part) -> List<u32> {
  claim every from: u32 { result.has(from) == arrives_from(outline, part, from) }

  extent = outline.tree.extent(part)
  outline.trails.predecessors(outline.routine, outline.start_of(part)).filter(from => {
    part is :instruction(_) or not extent.has(outline.layout.positions[from])
  })
}

// The value that the register has when control leaves a node can last until it arrives at a part.
spec fn lasts_until(outline: Outline, part: Part, register: Register, node: u32) -> Bool {
  any from: u32 {
    arrives_from(outline, part, from) and carries(outline.routine, register, :backward, from, node)
  }
}

// The one that it has when control leaves a part can last until it arrives at a node.
spec fn lasts_from(outline: Outline, part: Part, register: Register, node: u32) -> Bool {
  any to: u32 {
    leaves_for(outline, part, to) and carries(outline.routine, register, :forward, to, node)
  }
}

// Returns what may have set a register last when control arrives at a part: first the caller, and
// then instructions in the listing's order.
pub fn sources_of(outline: Outline, part: Part, register: Register) -> List<u32> {
  claim every node: u32 {
    result.has(node)
      == if outline.routine.is_caller(node) {
        holds(outline, part, 0)
          or (not sets(outline.routine, 0, register) and lasts_until(outline, part, register, 0))
      } else {
        sets(outline.routine, node, register) and lasts_until(outline, part, register, node)
      }
  }

  claim is_rising(result)
    or (result.size > 0 and outline.routine.is_caller(result[0]) and is_rising(result[1..]))
  claim every index in 1..result.size { not outline.routine.is_caller(result[index]) }

  var search = outline.trails.search(outline.routine, :backward, register)
  search.follow(ways_in(outline, part))
  prove every node: u32 {
    search.has(node) == lasts_until(outline, part, register, node)
  }

  setters = reached_with(search, instruction => instruction.changes())

  is_from_caller = outline.start_of(part) == 0 or (search.has_reached(0) and not setters.has(0))
  if is_from_caller { [u32(outline.routine.instructions.size)] + setters } else { setters }
}

// Returns the instructions that may read the value that a register has when control leaves a part,
// in the listing's order. At the top, it's the caller's value.
pub fn uses_of(outline: Outline, part: Part, register: Register) -> List<u32> {
  require outline.is_live(part)
  claim every node: u32 {
    result.has(node)
      == (reads(outline.routine, node, register)
        and if part == outline.tree.root() {
          carries(outline.routine, register, :forward, 0, node)
        } else {
          lasts_from(outline, part, register, node)
        })
  }

  claim is_rising(result)

  var search = outline.trails.search(outline.routine, :forward, register)
  if part == outline.tree.root() {
    search.follow([0])
  } else {
    search.follow(ways_out(outline, part))
  }

  reached_with(search, instruction => instruction.reads())
}

// Lists the instructions that a search reached, and whose `effect` has its register.
fn reached_with(search: Search, effect: pure fn(Instruction) -> Locations) -> List<u32> {
  spec location = machine.register(search.register)
  claim every node: u32 {
    result.has(node)
      == (search.has(node)
        and search.routine.instructions.get(node) is some(instruction)
        and effect(instruction).has(location))
  }

  claim is_rising(result)

  var found = List<u32>()
  for node, instruction in search.routine.instructions {
    invariant every other: u32 {
      found.has(other)
        == (other < node
          and search.has(other)
          and effect(search.routine.instructions[other]).has(location))
    }

    invariant is_rising(found) and every other in found { other < node }

    if search.has_reached(u32(node))
        and effect(instruction).has(machine.register(search.register)) {
      found.push(u32(node))
    }
  }

  found
}

// Each instruction comes once, in the listing's order.
spec fn is_rising(nodes: [u32]) -> Bool {
  every index in 1..nodes.size { nodes[index - 1] < nodes[index] }
}
