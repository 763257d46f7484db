// Puts a routine's instructions in reading order, where every region is one unbroken range.
//
// An instruction *dominates* those that control can't reach without passing it. A region is all
// that its start dominates, less all that its way out dominates. So the order is a walk down the
// tree of dominators, in which the only child that could lead to such a way out comes last.
//
// The search for regions relies on every instruction having a path to the caller. So an endless
// loop gets a *gate*, a pretend test before its start, which either goes round again or returns. A
// way out from a real instruction would break up the regions that hold it.
import graph { Dominators, Graph }
import ./layout { Layout }
import ./walks { can_run, live_nodes }

pub data Order {
  layout: Layout,
  dominated_ends: List<u32>,  // For each live position, where the range that it dominates ends.
  // The rest go by *places*, which number the live instructions and the gates in reading order.
  gates: List<u32>,
  // For each place, where the range that it dominates ends, if that has just one way out.
  single_exit_ends: List<u32?>,
  flow: Graph,  // The edges of `live_flow`, with the caller last.
}

// A gate has the same position as its loop's start.
pub fn position_at(gates: [u32], place: u32) -> u32 {
  place - u32(gates.partition_point(gate => gate < place))
}

pub spec fn has_live_code_first(layout: Layout, flow: Graph) -> Bool {
  every position in 0..layout.nodes.size - 1 {
    (position < layout.live_count) == can_run(flow, layout.nodes[position])
  }
}

// The graph's first node is the routine's start, and its last is the caller.
pub fn reading_order(routine_flow: Graph) -> Order {
  claim result.layout.nodes.size == routine_flow.node_count
  claim has_live_code_first(result.layout, routine_flow)

  is_live = live_nodes(routine_flow)
  flow = live_flow(routine_flow, is_live)
  caller = u32(routine_flow.node_count - 1)
  dominators = flow.dominators(0)
  subtrees = measure_subtrees(flow, dominators, caller)

  var nodes = List<u32>(), gates = List<u32>(), single_exit_ends = List<u32?>()
  var places = List.filled(flow.node_count, u32(0)), pending: List<u32> = [0]
  while pending.pop() is some(node) {
    place = u32(nodes.size)
    subtree = subtrees[node]
    single_exit_ends.push(if subtree.has_one_exit() { place + subtree.size } else { none })
    places[node] = place
    nodes.push(node)
    if node > caller { gates.push(place - 1) }  // It's all that its gate directly dominates.

    first_child = pending.size
    for child in dominators.tree.successors(node) {
      if child != caller { pending.push(child) }
    }

    arrange_last_first(edit pending[first_child..], subtrees)
  }

  places[caller] = u32(nodes.size)
  nodes.push(caller)
  reordered = Graph.of(nodes, (edit edges, node) => {
    for target in flow.successors(node) { edges.add(places[target]) }
  })

  nodes.retain(node => node < caller)
  dominated_ends = nodes.map(node => position_at(gates, places[node] + subtrees[node].size))
  Order { layout: Layout(nodes, is_live), dominated_ends, gates, single_exit_ends, flow: reordered }
}

// Drops the edges of code that can't run, and adds the gates. Each takes over the node of its
// loop's start, with all the edges that lead there, and the start gets a new node after the
// caller's.
fn live_flow(flow: Graph, is_live: [Bool]) -> Graph {
  caller = flow.node_count - 1
  components = flow.strongly_connected_components()
  var has_exit = List.filled(components.count, false)
  var first_entry = List.filled(components.count, u32(caller))
  first_entry[components.labels[0]] = 0
  for node, component in components.labels {
    if not is_live[node] { continue }
    for target in flow.successors(node) {
      entered = components.labels[target]
      if entered == component { continue }
      has_exit[component] = true
      first_entry[entered] = min(first_entry[entered], target)
    }
  }

  var gated = Graph.new(), endless_starts = List<u32>()
  for node, component in components.labels {
    if node < caller and not has_exit[component] and first_entry[component] == node {
      gated.add(flow.node_count + endless_starts.size)
      gated.add(caller)
      endless_starts.push(u32(node))
    } else if is_live[node] {
      for target in flow.successors(node) { gated.add(target) }
    }

    gated.end_node()
  }

  for start in endless_starts {
    for target in flow.successors(start) { gated.add(target) }
    gated.end_node()
  }

  gated
}

// An edge's target, packed so that an edge is smaller if it leaves more levels of the tree.
type Escape = u64

const no_escape: Escape = u64.max_value()

// An edge back to a dominator stays inside that one's subtree, so it leaves a level fewer than
// another edge to the same depth.
fn escape(target: u32, target_depth: u32, is_back_edge: Bool) -> Escape {
  (u64(target_depth) << 33) | (u64(is_back_edge) << 32) | u64(target)
}

// A node and all that it dominates. The caller belongs to none, and is above them all, at depth 0.
type Subtree {
  depth: u32 = 0,
  size: u32 = 0,
  farthest: Escape = no_escape,
  next_farthest: Escape = no_escape,
}

fn Subtree.note(edit self, edge: Escape) {
  if edge == @farthest { return }
  @next_farthest = min(@next_farthest, max(@farthest, edge))
  @farthest = min(@farthest, edge)
}

// The farthest edge always leaves, on the path to the caller.
fn Subtree.has_one_exit(self) -> Bool { @next_farthest >= escape(0, @depth, true) }

fn measure_subtrees(flow: Graph, dominators: Dominators, caller: u32) -> List<Subtree> {
  var subtrees = List.filled(flow.node_count, Subtree {})
  var parents_first = List<u32>(), pending: List<(u32, u32)> = [(0, 1)]
  while pending.pop() is some((node, depth)) {
    subtrees[node].depth = depth
    parents_first.push(node)
    for child in dominators.tree.successors(node) {
      if child != caller { pending.push((child, depth + 1)) }
    }
  }

  for node in reverse parents_first {
    var subtree = Subtree { depth: subtrees[node].depth, size: 1 }
    for target in flow.successors(node) {
      subtree.note(escape(target, subtrees[target].depth, dominators.dominates(target, node)))
    }

    for child in dominators.tree.successors(node) {
      subtree.size += subtrees[child].size
      subtree.note(subtrees[child].farthest)
      subtree.note(subtrees[child].next_farthest)
    }

    subtrees[node] = subtree
  }

  subtrees
}

// Children are read in the listing's order, except that one which escapes farthest is read last.
fn arrange_last_first(edit children: [u32], subtrees: [Subtree]) {
  if children.size < 2 { return }
  children.sort()
  children.reverse()
  farthest = children.find_min_by(child => subtrees[child].farthest) else panic("there's a child")
  for at in reverse 0..farthest { children.swap(at, at + 1) }
}
