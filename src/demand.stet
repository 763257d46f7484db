// Where a register's value is wanted. It's worked out as the routine opens, since a question about
// all sixteen registers has no time to search for each.
import ./machine { Register }
import ./routine { Routine }
import ./trails { Trails }

pub type Demand {
  is_wanted: List<Bool>,  // By node.
}

pub fn Demand.new(routine: Routine, trails: Trails, register: Register) -> Demand {
  flow = routine.flow
  location = machine.register(register)
  is_reader = List.filled_by(
    flow.node_count,
    node => routine.instruction_or_nop(u32(node)).reads().has(location),
  )
  var before_reads = List<u32>()
  for node in 0..u32(flow.node_count) {
    if flow.successors(node).any(to => is_reader[to]) { before_reads.push(node) }
  }

  var search = trails.search(:backward, register)
  search.follow(before_reads)
  is_wanted = List.filled_by(flow.node_count, node => {
    is_reader[node]
      or (search.has_reached(u32(node))
        and not routine.instruction_or_nop(u32(node)).changes().has(location))
  })

  Demand { is_wanted }
}

// Returns whether the value that the register has on arrival at a live node can be read.
pub fn Demand.is_wanted_at(self, node: u32) -> Bool { @is_wanted[node] }
