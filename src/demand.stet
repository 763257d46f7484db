// Where a register's value is wanted. It's worked out as the routine opens, since a question about
// all sixteen registers has no time to search for each.
part proofs/demand

import ./layout { Layout }
import ./machine { Register }
import ./paths {
  carries, carries_from_any, is_needed, is_trail, is_wanted, passes, reads, sets, shows_need,
}
import ./routine { Routine }
import ./rules { is_only_entered_at_start }
import ./trails { Search, Trails }
import ./tree { Extent }
import ./walks { Walk, can_run, leads_to, runs_on }

pub type Demand {
  is_wanted: List<Bool>,  // By node.
  reads: List<Read>,
}

// The position of a live instruction that reads the register, and the earliest position from which
// control can get there before the register is set.
type Read { at: u32, earliest: u32 }

pub spec fn Demand.is_of(self, routine: Routine, layout: Layout, register: Register) -> Bool {
  opaque
  marks_wanted(@is_wanted, routine, register)
    and are_real(@reads, routine, layout, register)
    and covers_paths(@reads, routine, layout, register, layout.live_count)
}

spec fn marks_readers(marks: [Bool], routine: Routine, register: Register) -> Bool {
  marks.size == routine.flow.node_count and every node: u32 {
    reads(routine, node, register) == (node < marks.size and marks[node])
  }
}

spec fn marks_wanted(marks: [Bool], routine: Routine, register: Register) -> Bool {
  every node: u32 {
    if node < marks.size and can_run(routine.flow, node) {
      marks[node] == is_wanted(routine, register, node)
    }
  }
}

spec fn are_real(found: [Read], routine: Routine, layout: Layout, register: Register) -> Bool {
  every each in found {
    each.at < layout.nodes.size
      and each.earliest < layout.nodes.size
      and reads(routine, layout.nodes[each.at], register)
      and carries(routine, register, :forward, layout.nodes[each.earliest], layout.nodes[each.at])
  }
}

// No path to a read is missed, if it starts at one of the first `count` positions.
spec fn covers_paths(
  found: [Read],
  routine: Routine,
  layout: Layout,
  register: Register,
  count: Int,
) -> Bool {
  every from: u32 {
    every reader: u32 {
      if from < layout.positions.size
          and layout.positions[from] < count
          and reads(routine, reader, register)
          and carries(routine, register, :forward, from, reader) {
        has_read(found, layout, reader, layout.positions[from])
      }
    }
  }
}

spec fn has_read(found: [Read], layout: Layout, reader: u32, latest: Int) -> Bool {
  reader < layout.positions.size and any each in found {
    each.at == layout.positions[reader] and each.earliest <= latest
  }
}

pub fn Demand.new(routine: Routine, layout: Layout, trails: Trails, register: Register) -> Demand {
  proved require trails.are_of(routine), routine.flow.node_count == routine.instructions.size + 1
  claim result.is_of(routine, layout, register)

  is_reader = List.filled_by(routine.flow.node_count, node => {
    routine.instruction_or_nop(u32(node)).reads().has(machine.register(register))
  })

  prove marks_readers(is_reader, routine, register)
  if not is_reader.has(true) { return Demand { is_wanted: is_reader, reads: [] } }
  Demand {
    is_wanted: find_wanted(routine, trails, register, is_reader),
    reads: find_reads(routine, layout, trails, register, is_reader),
  }
}

fn find_wanted(
  routine: Routine,
  trails: Trails,
  register: Register,
  is_reader: [Bool],
) -> List<Bool> {
  proved require trails.are_of(routine), marks_readers(is_reader, routine, register)
  claim marks_wanted(result, routine, register)

  var before_reads = List<u32>()
  for node in 0..u32(is_reader.size) {
    if routine.flow.successors(node).any(to => is_reader[to]) { before_reads.push(node) }
  }

  var search = trails.search(routine, :backward, register)
  search.follow(before_reads)
  prove every node: u32 {
    if can_run(routine.flow, node) {
      seems_wanted(routine, register, before_reads, node) == is_wanted(routine, register, node)
    }
  } by {
    no_want_is_made_up(routine, register, before_reads, node)
    no_want_is_missed(routine, register, before_reads, node)
  }

  List.filled_by(is_reader.size, node => {
    is_set = routine.instruction_or_nop(u32(node)).changes().has(machine.register(register))
    is_reader[node] or (search.has_reached(u32(node)) and not is_set)
  })
}

// One search goes on from each position in turn, so the first that reaches a read is its earliest.
fn find_reads(
  routine: Routine,
  layout: Layout,
  trails: Trails,
  register: Register,
  is_reader: [Bool],
) -> List<Read> {
  proved require trails.are_of(routine), marks_readers(is_reader, routine, register)
  claim are_real(result, routine, layout, register)
  claim covers_paths(result, routine, layout, register, layout.live_count)

  var search = trails.search(routine, :forward, register), found = List<Read>()
  for earliest in 0..u32(layout.live_count) {
    invariant are_real(found, routine, layout, register)
    invariant every node: u32 {
      if search.has(node) and reads(routine, node, register) {
        has_read(found, layout, node, earliest)
      }
    }

    spec before = search
    done = search.reached_count()
    search.follow([layout.nodes[earliest]])
    for index in done..search.reached_count() {
      invariant are_real(found, routine, layout, register)
      invariant covers_paths(found, routine, layout, register, earliest)
      invariant every node: u32 {
        if reads(routine, node, register)
            and (before.has(node) or search.found_between(done, index, node)) {
          has_read(found, layout, node, earliest)
        }
      }

      node = search.reached_node(index)
      if is_reader[node] { found.push(Read { at: layout.positions[node], earliest }) }
    }
  }

  found
}

// Returns whether the value that the register has on arrival at a live node can be read.
pub fn Demand.is_wanted_at(self, node: u32) -> Bool { @is_wanted[node] }

// Returns whether control can enter a live part and read the register before it sets it or leaves.
pub fn Demand.is_needed_by(self, extent: Extent) -> Bool {
  @reads.any(each => extent.has(each.at) and each.earliest <= extent.start)
}

pub proof fn needs_are_exact(
  demand: Demand,
  routine: Routine,
  layout: Layout,
  register: Register,
  extent: Extent,
) {
  require demand.is_of(routine, layout, register), extent.start < layout.live_count
  require is_only_entered_at_start(routine.flow, layout, extent)
  claim demand.is_needed_by(extent) == is_needed(routine, layout, extent, register)

  prove every each in demand.reads {
    if extent.has(each.at) and each.earliest <= extent.start {
      is_needed(routine, layout, extent, register)
    }
  } by {
    paths.needed_from_earlier(
      routine,
      layout,
      extent,
      register,
      layout.nodes[each.earliest],
      layout.nodes[each.at],
    )
  }

  prove every walk: Walk {
    if shows_need(routine, layout, extent, register, walk.nodes) { demand.is_needed_by(extent) }
  } by {
    reader = walk.nodes[walk.nodes.size - 1]
    prove has_read(demand.reads, layout, reader, extent.start)
  }
}
