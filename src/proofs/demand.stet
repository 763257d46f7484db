// A search backward from the reads finds just the nodes from which a path leads forward to one.
part of demand

spec fn leads_to_read(routine: Routine, register: Register, node: u32) -> Bool {
  any to: u32 {
    leads_to(routine.flow, node, to) and reads(routine, to, register)
  }
}

spec fn seems_wanted(routine: Routine, register: Register, before_reads: [u32], node: u32) -> Bool {
  reads(routine, node, register)
    or (carries_from_any(routine, register, :backward, before_reads, node)
      and not sets(routine, node, register))
}

proof fn no_want_is_made_up(routine: Routine, register: Register, before_reads: [u32], node: u32) {
  require every start in before_reads { leads_to_read(routine, register, start) }
  require can_run(routine.flow, node)
  claim if seems_wanted(routine, register, before_reads, node) {
    is_wanted(routine, register, node)
  }

  if reads(routine, node, register) { paths.wanted_by_its_reader(routine, register, node) }
  prove every start in before_reads {
    if carries(routine, register, :backward, start, node) and not sets(routine, node, register) {
      is_wanted(routine, register, node)
    }
  } by {
    prove every walk: Walk {
      if is_trail(routine, register, :backward, walk.nodes, start, node) {
        is_wanted(routine, register, node)
      }
    } by {
      wanted_back_along(routine, register, walk.nodes, start, node)
    }
  }
}

proof fn wanted_back_along(
  routine: Routine,
  register: Register,
  nodes: [u32],
  start: u32,
  node: u32,
) {
  require is_trail(routine, register, :backward, nodes, start, node),
    leads_to_read(routine, register, start)
  require can_run(routine.flow, node), not sets(routine, node, register)
  claim is_wanted(routine, register, node)
  decreases nodes.size

  if nodes.size == 1 {
    prove every to: u32 {
      if leads_to(routine.flow, node, to) and reads(routine, to, register) {
        is_wanted(routine, register, node)
      }
    } by {
      paths.wanted_by_its_reader(routine, register, to)
      paths.wanted_before(routine, register, node, to)
    }
  } else {
    next = nodes[nodes.size - 2]
    runs_on(routine.flow, node, next)
    wanted_back_along(routine, register, nodes[..nodes.size - 1], start, next)

    // The next node wants the value, and this one leaves it alone.
    paths.wanted_before(routine, register, node, next)
  }
}

proof fn no_want_is_missed(routine: Routine, register: Register, before_reads: [u32], node: u32) {
  require every start: u32 {
    if leads_to_read(routine, register, start) { before_reads.has(start) }
  }

  claim if is_wanted(routine, register, node) {
    seems_wanted(routine, register, before_reads, node)
  }

  prove every reader: u32 {
    if reads(routine, reader, register) and carries(routine, register, :forward, node, reader) {
      seems_wanted(routine, register, before_reads, node)
    }
  } by {
    prove every walk: Walk {
      if is_trail(routine, register, :forward, walk.nodes, node, reader) {
        seems_wanted(routine, register, before_reads, node)
      }
    } by {
      seems_wanted_along(routine, register, before_reads, walk.nodes, node, reader)
    }
  }
}

proof fn seems_wanted_along(
  routine: Routine,
  register: Register,
  before_reads: [u32],
  nodes: [u32],
  node: u32,
  reader: u32,
) {
  require every start: u32 {
    if leads_to_read(routine, register, start) { before_reads.has(start) }
  }

  require is_trail(routine, register, :forward, nodes, node, reader),
    reads(routine, reader, register)
  claim seems_wanted(routine, register, before_reads, node)
  decreases nodes.size

  if nodes.size > 1 {
    next = nodes[1]
    seems_wanted_along(routine, register, before_reads, nodes[1..], next, reader)
    if reads(routine, next, register) {
      paths.carries_to_itself(routine, register, :backward, before_reads, node)
    } else {
      paths.carries_on(routine, register, :backward, before_reads, next, node)
    }
  }
}
