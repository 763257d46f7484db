// Follows a register's value along the flow of control, until it's set again.
import graph { Graph }
import ./layout { Layout }
import ./machine { Locations, Register }
import ./routine { Routine }

// A copy of the live code's flow that's quick to search. It numbers the nodes by *rank*, which is
// their place in reverse postorder, so that a long path mostly runs through neighboring memory. By
// the listing's numbers, one search of a million shuffled jumps takes a third of a second.
pub type Trails {
  ranking: Layout,
  // The rest go by rank.
  forward: Steps,
  backward: Steps,
  changes: List<Locations>,
}

pub fn Trails.new(routine: Routine, layout: Layout) -> Trails {
  flow = routine.flow

  // allow(slow-guard): it checks just one node.
  live = flow.postorder([0]).reversed().filter(node => not routine.is_caller(node))
  ranking = Layout(live, layout.positions.map(at => at < layout.live_count))
  var steps = List<(Int, Int)>()
  for rank in 0..ranking.live_count {
    for to in flow.successors(ranking.nodes[rank]) { steps.push((rank, ranking.positions[to])) }
  }

  forward = Steps(flow.node_count, steps)
  for edit step in steps { step = (step.1, step.0) }
  backward = Steps(flow.node_count, steps)
  changes = ranking.nodes.map(node => routine.instruction_or_nop(node).changes())
  Trails { ranking, forward, backward, changes }
}

// Returns the live instructions that lead straight to a node.
pub fn Trails.predecessors(self, node: u32) -> List<u32> {
  @backward.graph.successors(@ranking.positions[node]).map(rank => @ranking.nodes[rank])
}

// Some paths hop about however they're numbered. `onward` lets a search fetch a node's edges while
// it looks up where they are, so that each hop waits for memory once and not twice.
type Steps {
  graph: Graph,
  onward: List<u32>,  // For each edge, its target's first edge.
}

fn Steps.new(node_count: Size, edges: [(Int, Int)]) -> Steps {
  graph = Graph.from_edges(node_count, edges) else panic("the edges are those of a flow graph")
  onward = graph.targets.map(to => u32(graph.first_edge(to)))
  Steps { graph, onward }
}

fn Steps.prefetch(self, edge: Int) {
  @graph.targets.prefetch(edge)
  @onward.prefetch(edge)
}

pub type Direction = forward | backward

// How far a register's value has been followed.
pub type Search {
  trails: read Trails,
  direction: Direction,
  register: Register,
  is_reached: List<Bool>,   // By rank.
  reached: List<u32> = [],  // The same ranks, in the order that they were found.
}

pub fn Trails.search(self, direction: Direction, register: Register) -> Search {
  Search { trails: self, direction, register, is_reached: List.filled(@ranking.nodes.size, false) }
}

pub fn Search.has_reached(self, node: u32) -> Bool { @is_reached[@trails.ranking.positions[node]] }

pub fn Search.reached_count(self) -> Size { @reached.size }

// The nodes are numbered in the order that they were found.
pub fn Search.reached_node(self, index: Int) -> u32 { @trails.ranking.nodes[@reached[index]] }

// How far ahead in its queue a search asks for the memory that it will need.
const lookahead = 8

// Goes on from these nodes. It reaches an instruction that sets the register, but doesn't pass it.
pub fn Search.follow(edit self, starts: [u32]) {
  steps = if @direction is :forward { @trails.forward } else { @trails.backward }
  var next = @reached.size
  for node in starts {
    rank = @trails.ranking.positions[node]
    if not replace(edit @is_reached[rank], true) { @reached.push(rank) }
  }

  while next < @reached.size {
    if @reached.get(next + lookahead) is some(later) {
      steps.prefetch(steps.graph.first_edge(later))
      @trails.changes.prefetch(later)
    }

    from = @reached[next]
    next += 1
    if @trails.changes[from].has(machine.register(@register)) { continue }
    for way, to in steps.graph.successors(from) {
      if replace(edit @is_reached[to], true) { continue }
      is_due_soon = @reached.size - next < lookahead
      if is_due_soon {
        steps.prefetch(steps.onward[steps.graph.first_edge(from) + way])
      }

      @reached.push(to)
    }
  }
}
