// What it means for a path to carry a register's value, in terms of the routine's own instructions
// and edges.
import ./layout { Layout }
import ./machine { Register }
import ./routine { Routine }
import ./rules { can_step, is_in, is_only_entered_at_start }
import ./tree { Extent }
import ./walks { Walk }

pub type Direction = forward | backward

pub spec fn reads(routine: Routine, node: u32, register: Register) -> Bool {
  opaque
  routine.instruction_or_nop(node).reads().has(machine.register(register))
}

pub spec fn sets(routine: Routine, node: u32, register: Register) -> Bool {
  opaque
  routine.instruction_or_nop(node).changes().has(machine.register(register))
}

// `from` leaves the register alone, and `to` is one step of control away.
pub spec fn passes(
  routine: Routine,
  register: Register,
  direction: Direction,
  from: u32,
  to: u32,
) -> Bool {
  not sets(routine, from, register) and match direction {
    :forward => can_step(routine.flow, from, to)
    :backward => can_step(routine.flow, to, from)
  }
}

pub spec fn is_trail(
  routine: Routine,
  register: Register,
  direction: Direction,
  nodes: [u32],
  from: u32,
  to: u32,
) -> Bool {
  nodes.size > 0
    and nodes[0] == from
    and nodes[nodes.size - 1] == to
    and every step in 1..nodes.size {
      passes(routine, register, direction, nodes[step - 1], nodes[step])
    }
}

// Forward, the value that the register has on arrival at `from` can last until control arrives at
// `to`. Backward, the one that it has on leaving `from` can be the one that it had on leaving `to`.
pub spec fn carries(
  routine: Routine,
  register: Register,
  direction: Direction,
  from: u32,
  to: u32,
) -> Bool {
  opaque
  any walk: Walk { is_trail(routine, register, direction, walk.nodes, from, to) }
}

pub spec fn carries_from_any(
  routine: Routine,
  register: Register,
  direction: Direction,
  starts: [u32],
  to: u32,
) -> Bool {
  opaque
  any start in starts { carries(routine, register, direction, start, to) }
}

pub proof fn carries_along(
  routine: Routine,
  register: Register,
  direction: Direction,
  walk: Walk,
  from: u32,
  to: u32,
) {
  require is_trail(routine, register, direction, walk.nodes, from, to)
  claim carries(routine, register, direction, from, to)
}

pub proof fn carries_to_itself(
  routine: Routine,
  register: Register,
  direction: Direction,
  starts: [u32],
  node: u32,
) {
  require starts.has(node)
  claim carries_from_any(routine, register, direction, starts, node)

  carries_along(routine, register, direction, Walk { nodes: [node] }, node, node)
}

pub proof fn carries_on(
  routine: Routine,
  register: Register,
  direction: Direction,
  starts: [u32],
  from: u32,
  to: u32,
) {
  require carries_from_any(routine, register, direction, starts, from),
    passes(routine, register, direction, from, to)
  claim carries_from_any(routine, register, direction, starts, to)

  prove every start in starts {
    if carries(routine, register, direction, start, from) {
      carries(routine, register, direction, start, to)
    }
  } by {
    prove every walk: Walk {
      if is_trail(routine, register, direction, walk.nodes, start, from) {
        carries(routine, register, direction, start, to)
      }
    } by {
      carries_along(routine, register, direction, Walk { nodes: walk.nodes + [to] }, start, to)
    }
  }
}

// The value that the register has on arrival at a node can be read.
pub spec fn is_wanted(routine: Routine, register: Register, node: u32) -> Bool {
  opaque
  any reader: u32 {
    reads(routine, reader, register) and carries(routine, register, :forward, node, reader)
  }
}

pub proof fn wanted_by_its_reader(routine: Routine, register: Register, node: u32) {
  require reads(routine, node, register)
  claim is_wanted(routine, register, node)

  carries_along(routine, register, :forward, Walk { nodes: [node] }, node, node)
}

pub proof fn wanted_before(routine: Routine, register: Register, from: u32, to: u32) {
  require passes(routine, register, :forward, from, to), is_wanted(routine, register, to)
  claim is_wanted(routine, register, from)

  prove every reader: u32 {
    if carries(routine, register, :forward, to, reader) {
      carries(routine, register, :forward, from, reader)
    }
  } by {
    prove every walk: Walk {
      if is_trail(routine, register, :forward, walk.nodes, to, reader) {
        carries(routine, register, :forward, from, reader)
      }
    } by {
      carries_along(routine, register, :forward, Walk { nodes: [from] + walk.nodes }, from, reader)
    }
  }
}

// Control can go from a part's start to a read of the register, before it sets it or leaves.
pub spec fn is_needed(
  routine: Routine,
  layout: Layout,
  extent: Extent,
  register: Register,
) -> Bool {
  opaque
  any walk: Walk { shows_need(routine, layout, extent, register, walk.nodes) }
}

pub spec fn shows_need(
  routine: Routine,
  layout: Layout,
  extent: Extent,
  register: Register,
  nodes: [u32],
) -> Bool {
  layout.nodes.get(extent.start) is some(start)
    and nodes.last() is some(reader)
    and reads(routine, reader, register)
    and is_trail(routine, register, :forward, nodes, start, reader)
    and every node in nodes { is_in(layout, extent, node) }
}

// A path to a read in a part, from any position up to its start, has to come in by that start.
pub proof fn needed_from_earlier(
  routine: Routine,
  layout: Layout,
  extent: Extent,
  register: Register,
  from: u32,
  reader: u32,
) {
  require is_only_entered_at_start(routine.flow, layout, extent)
  require from < layout.positions.size and layout.positions[from] <= extent.start
  require reads(routine, reader, register), is_in(layout, extent, reader)
  require carries(routine, register, :forward, from, reader)
  claim is_needed(routine, layout, extent, register)

  prove every walk: Walk {
    if is_trail(routine, register, :forward, walk.nodes, from, reader) {
      is_needed(routine, layout, extent, register)
    }
  } by {
    entry = rules.last_entry(layout, extent, walk.nodes)
    prove layout.positions[walk.nodes[entry]] == extent.start
    needed_along(routine, layout, extent, register, Walk { nodes: walk.nodes[entry..] })
  }
}

proof fn needed_along(
  routine: Routine,
  layout: Layout,
  extent: Extent,
  register: Register,
  walk: Walk,
) {
  require shows_need(routine, layout, extent, register, walk.nodes)
  claim is_needed(routine, layout, extent, register)
}
