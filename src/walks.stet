// Where control can really go in a routine's flow graph, if every test may go either way.
import graph { Graph }

// The nodes that control passes, in order. A proof's list can be of any size.
pub spec data Walk { nodes: List<u32> }

pub spec fn leads_to(flow: Graph, from: u32, to: u32) -> Bool {
  from < flow.node_count and flow.successors(from).has(to)
}

pub spec fn is_walk(flow: Graph, nodes: [u32], from: u32, to: u32) -> Bool {
  nodes.size > 0
    and nodes[0] == from
    and nodes[nodes.size - 1] == to
    and every step in 1..nodes.size { leads_to(flow, nodes[step - 1], nodes[step]) }
}

// Control can get to this node from the routine's start.
pub spec fn can_run(flow: Graph, node: u32) -> Bool {
  opaque
  any walk: Walk { is_walk(flow, walk.nodes, 0, node) }
}

pub proof fn runs_on(flow: Graph, from: u32, to: u32) {
  require can_run(flow, from), leads_to(flow, from, to)
  claim can_run(flow, to)

  prove every walk: Walk {
    if is_walk(flow, walk.nodes, 0, from) { can_run(flow, to) }
  } by {
    runs_along(flow, Walk { nodes: walk.nodes + [to] }, to)
  }
}

pub proof fn runs_along(flow: Graph, walk: Walk, to: u32) {
  require is_walk(flow, walk.nodes, 0, to)
  claim can_run(flow, to)
}

// Returns whether control can reach each node.
pub fn live_nodes(flow: Graph) -> List<Bool> {
  claim result.size == flow.node_count
  claim every node in 0..u32(flow.node_count) { result[node] == can_run(flow, node) }

  var is_live = List.filled(flow.node_count, false)

  // allow(slow-guard): it checks just one node.
  found = flow.mark_reached(edit is_live, [0], (_, _) => true)
  prove every index in 0..found.size { can_run(flow, found[index]) } by {
    found_runs(flow, found, index)
  }

  is_live
}

// Each node that a search finds is its start or follows an earlier one, so all of them can run.
proof fn found_runs(flow: Graph, found: [u32], index: Int) {
  require 0 <= index < found.size
  require every at in 0..found.size {
    found[at] == 0 or flow.has_predecessor_in(found[at], found, at)
  }

  claim can_run(flow, found[index])
  decreases index

  runs_along(flow, Walk { nodes: [0] }, 0)
  prove every earlier in 0..index {
    if flow.has_edge(found[earlier], found[index]) { can_run(flow, found[index]) }
  } by {
    found_runs(flow, found, earlier)
    runs_on(flow, found[earlier], found[index])
  }
}
