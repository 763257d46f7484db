// A slow model of a routine's regions, which tries every way in and out. It takes the flow graphs
// of samples.tests, and shares no code with the program.

// A set of nodes, with a bit for each.
pub type Nodes = u64

pub fn only(node: Int) -> Nodes { u64(1) << node }

pub fn has(nodes: Nodes, node: Int) -> Bool { (nodes & only(node)) != 0 }

pub fn is_within(inner: Nodes, outer: Nodes) -> Bool { (inner & outer) == inner }

// Returns `start`, and all that control can reach from it without entering `avoided`.
pub fn reached(flow: [List<Int>], start: Int, avoided: Nodes = 0) -> Nodes {
  var found = only(start), pending: List<Int> = [start]
  while pending.pop() is some(node) {
    if node == flow.size { continue }
    for target in flow[node] {
      if has(found | avoided, target) { continue }
      found |= only(target)
      pending.push(target)
    }
  }

  found
}

// Returns the targets of these instructions' edges.
pub fn targets_of(flow: [List<Int>], nodes: Nodes) -> Nodes {
  var found: Nodes = 0
  for node, targets in flow {
    if not has(nodes, node) { continue }
    for target in targets { found |= only(target) }
  }

  found
}

// Returns those of `nodes` that control can enter from outside, counting the routine's start.
pub fn entries(flow: [List<Int>], live: Nodes, nodes: Nodes) -> Nodes {
  (targets_of(flow, live & ~nodes) | only(0)) & nodes
}

// Lets each endless loop return from its first entry, as NOTES.md says.
fn with_endless_loops_ended(flow: [List<Int>], live: Nodes) -> List<List<Int>> {
  onward = List.filled_by(flow.size + 1, node => reached(flow, node))
  List.filled_by(flow.size, node => {
    var is_endless = true
    for other, nodes in onward {
      if has(onward[node], other) and not has(nodes, node) { is_endless = false }
    }

    is_first = entries(flow, live, onward[node]).trailing_zeros() == node
    if is_endless and is_first { flow[node] + [flow.size] } else { copy flow[node] }
  })
}

// Returns every region's instructions, sorted.
pub fn regions(routine_flow: [List<Int>]) -> List<Nodes> {
  size = routine_flow.size
  whole = only(size) - 1
  live = reached(routine_flow, 0) & whole
  flow = with_endless_loops_ended(routine_flow, live)
  var hammocks = List<Nodes>(), plain: Nodes = 0
  for start in 0..size {
    if not has(live, start) { continue }
    if flow[start].all(target => target == flow[start][0]) { plain |= only(start) }
    for exit in 0..=size {
      nodes = reached(flow, start, only(exit))
      if not has(nodes, size) and entries(flow, live, nodes) == only(start) { hammocks.push(nodes) }
    }
  }

  var found: List<Nodes> = [whole]
  if live != whole { found.push(whole & ~live) }
  runs = hammocks.filter(nodes => is_within(nodes, plain))
  for nodes in hammocks {
    is_region = if runs.has(nodes) {
      nodes.count_ones() > 1 and runs.count(run => is_within(nodes, run)) == 1
    } else {
      hammocks.all(
        other => (nodes & other) == 0 or is_within(nodes, other) or is_within(other, nodes)
      )
    }

    if is_region { found.push_unique(nodes) }
  }

  found.sorted()
}
