// Where a register's value is wanted. It's worked out as the routine opens, since a question about
// all sixteen registers has no time to search for each.
import ./layout { Layout }
import ./machine { Register }
import ./routine { Routine }
import ./trails { Trails }
import ./tree { Extent }

pub type Demand {
  is_wanted: List<Bool>,  // By node.
  reads: List<Read>,
}

// The position of a live instruction that reads the register, and the earliest position from which
// control can get there before the register is set.
type Read { at: u32, earliest: u32 }

pub fn Demand.new(routine: Routine, layout: Layout, trails: Trails, register: Register) -> Demand {
  is_reader = List.filled_by(routine.flow.node_count, node => {
    routine.instruction_or_nop(u32(node)).reads().has(machine.register(register))
  })

  if not is_reader.has(true) { return Demand { is_wanted: is_reader, reads: [] } }
  Demand {
    is_wanted: find_wanted(routine, trails, register, is_reader),
    reads: find_reads(layout, trails, register, is_reader),
  }
}

fn find_wanted(
  routine: Routine,
  trails: Trails,
  register: Register,
  is_reader: [Bool],
) -> List<Bool> {
  var before_reads = List<u32>()
  for node in 0..u32(is_reader.size) {
    if routine.flow.successors(node).any(to => is_reader[to]) { before_reads.push(node) }
  }

  var search = trails.search(:backward, register)
  search.follow(before_reads)
  List.filled_by(is_reader.size, node => {
    is_set = routine.instruction_or_nop(u32(node)).changes().has(machine.register(register))
    is_reader[node] or (search.has_reached(u32(node)) and not is_set)
  })
}

// One search goes on from each position in turn, so the first that reaches a read is its earliest.
fn find_reads(layout: Layout, trails: Trails, register: Register, is_reader: [Bool]) -> List<Read> {
  var search = trails.search(:forward, register), reads = List<Read>()
  for earliest in 0..u32(layout.live_count) {
    start = layout.nodes[earliest]
    if search.has_reached(start) { continue }
    done = search.reached_count()
    search.follow([start])
    for index in done..search.reached_count() {
      node = search.reached_node(index)
      if is_reader[node] { reads.push(Read { at: layout.positions[node], earliest }) }
    }
  }

  reads
}

// Returns whether the value that the register has on arrival at a live node can be read.
pub fn Demand.is_wanted_at(self, node: u32) -> Bool { @is_wanted[node] }

// Returns whether control can enter a live part and read the register before it's set. A path to a
// read in the part, from any position up to its start, has to come in by that start.
pub fn Demand.is_needed_by(self, extent: Extent) -> Bool {
  @reads.any(each => extent.has(each.at) and each.earliest <= extent.start)
}
