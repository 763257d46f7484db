// Where each node of a routine's flow graph comes in some order. An outline's layout is the reading
// order, and trails.stet has one of its own.

// A *position* is an index in the order. Code that can't run follows the rest, and the caller,
// which is the last node, comes last.
pub type Layout {
  pub readonly nodes: List<u32>,      // The node at each position.
  pub readonly positions: List<u32>,  // Each node's position.
  pub readonly live_count: Size,      // How many instructions control can reach.
}
  claim 0 < @live_count < @nodes.size and @positions.size == @nodes.size
  // Each position has exactly one node, and each node has exactly one position.
  claim every position, node in @nodes { node < @positions.size and @positions[node] == position }
  claim every node, position in @positions { position < @nodes.size and @nodes[position] == node }
  // The routine's start is first, and the caller is last.
  claim @nodes[0] == 0 and @nodes[@nodes.size - 1] == @nodes.size - 1

const unplaced = u32.max_value()

// Takes the live instructions in order, and adds the other nodes as they come in the listing.
pub fn Layout.new(take nodes: List<u32>, is_live: [Bool]) -> Layout {
  require nodes.first() == 0 and is_live.size < unplaced
  claim result.nodes.size == is_live.size
  claim every node in 0..is_live.size - 1 {
    (result.positions[node] < result.live_count) == is_live[node]
  }

  live_count = nodes.size
  caller = is_live.size - 1
  var positions = List.filled(caller, unplaced)
  for position, node in nodes {
    invariant every other, at in positions {
      at == unplaced or (at < position and nodes[at] == other)
    }

    if positions[node] != unplaced { panic("a layout's live nodes have no instruction twice") }
    if not is_live[node] { panic("a layout's live nodes have no dead code") }
    positions[node] = Position(position)
  }

  for node in 0..u32(caller) {
    invariant every at, other in nodes {
      other < caller and positions[other] == at and is_live[other] == (at < live_count)
    }

    if positions[node] != unplaced { continue }
    if is_live[node] { panic("a layout's live nodes have all the live code") }
    positions[node] = Position(nodes.size)
    nodes.push(node)
  }

  proof same_size(nodes, positions)
  nodes.push(u32(caller))
  positions.push(u32(caller))
  Layout { nodes, positions, live_count }
}

type Position = u32 where it < unplaced

proof fn same_size(nodes: [u32], positions: [u32]) {
  require every at, node in nodes { node < positions.size and positions[node] == at }
  require every node, at in positions { at < nodes.size and nodes[at] == node }
  claim nodes.size == positions.size

  pigeonhole_in_range(nodes, node => node, 0, positions.size)
  pigeonhole_in_range(positions, at => at, 0, nodes.size)
}
