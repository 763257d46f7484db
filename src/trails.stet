// Follows a register's value along the flow of control, until it's set again.
import graph { Graph }
import ./jumps { is_laid_out }
import ./layout { Layout }
import ./machine { Locations, Register }
import ./paths { Direction, carries, carries_from_any, is_trail, passes, sets }
import ./routine { Routine }
import ./rules { can_step }
import ./walks { Walk, leads_to }

// A copy of the live code's flow that's quick to search. It numbers the nodes by *rank*, which is
// their place in reverse postorder, so that a long path mostly runs through neighboring memory. By
// the listing's numbers, one search of a million shuffled jumps takes a third of a second.
pub type Trails {
  ranking: Layout,  // A node's position in this layout is its rank.
  // The rest go by rank.
  forward: Steps,
  backward: Steps,
  changes: List<Locations>,
}

// These have just the steps that control can take, and each instruction's changes.
pub spec fn Trails.are_of(self, routine: Routine) -> Bool {
  opaque
  @ranking.nodes.size == routine.flow.node_count
    and @changes == @ranking.nodes.map(node => routine.instruction_or_nop(node).changes())
    and every from: u32 {
      every to: u32 {
        can_step(routine.flow, from, to) == @has_step(@forward, from, to)
          and can_step(routine.flow, from, to) == @has_step(@backward, to, from)
      }
    }
}

spec fn Trails.has_step(self, steps: Steps, from: u32, to: u32) -> Bool {
  from < @ranking.positions.size
    and to < @ranking.positions.size
    and leads_to(steps.graph, @ranking.positions[from], @ranking.positions[to])
}

pub fn Trails.new(routine: Routine, layout: Layout) -> Trails {
  proved require is_laid_out(routine.flow, layout)
  claim result.are_of(routine)

  flow = routine.flow

  // allow(slow-guard): it checks just one node.
  live = flow.postorder([0]).reversed().filter(node => not routine.is_caller(node))
  ranking = Layout(live, layout.positions.map(at => at < layout.live_count))
  var steps = ranked_steps(flow, ranking)
  forward = Steps(flow.node_count, steps)
  for edit step in steps { step = (step.1, step.0) }
  backward = Steps(flow.node_count, steps)
  changes = ranking.nodes.map(node => routine.instruction_or_nop(node).changes())
  Trails { ranking, forward, backward, changes }
}

fn ranked_steps(flow: Graph, ranking: Layout) -> List<(Int, Int)> {
  proved require is_laid_out(flow, ranking)
  claim every from: u32 {
    every to: u32 {
      can_step(flow, from, to) == lists_step(result, ranking, from, to)
    }
  }

  var steps = List<(Int, Int)>()
  for rank in 0..ranking.live_count {
    invariant every from: u32 {
      every to: u32 {
        lists_step(steps, ranking, from, to)
          == (can_step(flow, from, to) and ranking.positions[from] < rank)
      }
    }

    targets = flow.successors(ranking.nodes[rank])
    for way, target in targets {
      invariant every from: u32 {
        every to: u32 {
          lists_step(steps, ranking, from, to)
            == (can_step(flow, from, to)
              and (ranking.positions[from] < rank
                or (ranking.positions[from] == rank and targets[..way].has(to))))
        }
      }

      steps.push((rank, ranking.positions[target]))
    }
  }

  steps
}

spec fn lists_step(steps: [(Int, Int)], ranking: Layout, from: u32, to: u32) -> Bool {
  from < ranking.positions.size
    and to < ranking.positions.size
    and steps.has((Int(ranking.positions[from]), Int(ranking.positions[to])))
}

// Returns the live instructions that lead straight to a node.
pub fn Trails.predecessors(self, routine: Routine, node: u32) -> List<u32> {
  proved require @are_of(routine)
  claim every from: u32 { result.has(from) == can_step(routine.flow, from, node) }

  @backward.graph.successors(@ranking.positions[node]).map(rank => @ranking.nodes[rank])
}

// Some paths hop about however they're numbered. `onward` lets a search fetch a node's edges while
// it looks up where they are, so that each hop waits for memory once and not twice.
type Steps {
  graph: Graph,
  onward: List<u32>,  // For each edge, its target's first edge.
}

fn Steps.new(node_count: Size, edges: [(Int, Int)]) -> Steps {
  claim every from: u32 {
    every to: u32 {
      leads_to(result.graph, from, to) == edges.has((Int(from), Int(to)))
    }
  }

  graph = Graph.from_edges(node_count, edges) else panic("the edges are those of a flow graph")
  onward = graph.targets.map(to => u32(graph.first_edge(to)))
  Steps { graph, onward }
}

fn Steps.prefetch(self, edge: Int) {
  @graph.targets.prefetch(edge)
  @onward.prefetch(edge)
}

// How far a register's value has been followed.
pub type Search {
  pub readonly routine: read Routine,
  pub readonly direction: Direction,
  pub readonly register: Register,
  trails: read Trails,
  is_reached: List<Bool>,   // By rank.
  reached: List<u32> = [],  // The same ranks, in the order that they were found.
}
  claim @trails.are_of(@routine) and @is_reached.size == @trails.ranking.nodes.size
  // It has gone as far as the value can.
  claim every from: u32 {
    every to: u32 {
      if @trails.is_marked(@is_reached, from)
          and passes(@routine, @register, @direction, from, to) {
        @trails.is_marked(@is_reached, to)
      }
    }
  }

spec fn Trails.is_marked(self, marks: [Bool], node: u32) -> Bool {
  node < @ranking.positions.size
    and @ranking.positions[node] < marks.size
    and marks[@ranking.positions[node]]
}

pub fn Trails.search(self, routine: Routine, direction: Direction, register: Register) -> Search {
  proved require @are_of(routine)
  claim identical(result.routine, routine)
    and result.direction == direction
    and result.register == register
  claim every node: u32 { not result.has(node) }

  is_reached = List.filled(@ranking.nodes.size, false)
  Search { routine, direction, register, trails: self, is_reached }
}

pub spec fn Search.has(self, node: u32) -> Bool { @trails.is_marked(@is_reached, node) }

pub fn Search.has_reached(self, node: u32) -> Bool {
  claim result == @has(node)

  @is_reached[@trails.ranking.positions[node]]
}

pub fn Search.reached_count(self) -> Size { @reached.size }

// The nodes are numbered in the order that they were found.
pub fn Search.reached_node(self, index: Int) -> u32 { @trails.ranking.nodes[@reached[index]] }

pub spec fn Search.found_between(self, first: Int, end: Int, node: u32) -> Bool {
  any index in first..end {
    @reached.get(index) is some(rank) and @trails.ranking.nodes.get(rank) == node
  }
}

// How far ahead in its queue a search asks for the memory that it will need.
const lookahead = 8

// Goes on from these nodes. It reaches an instruction that sets the register, but doesn't pass it.
pub fn Search.follow(edit self, starts: [u32]) {
  claim every node: u32 {
    @has(node)
      == ((old self).has(node) or carries_from_any(@routine, @register, @direction, starts, node))
  }

  claim every node: u32 {
    @found_between((old self).reached_count(), @reached_count(), node)
      == (@has(node) and not (old self).has(node))
  }

  steps = if @direction is :forward { @trails.forward } else { @trails.backward }
  first = @reached.size
  for index, node in starts {
    invariant every done in starts[..index] { @trails.is_marked(@is_reached, done) }
    invariant are_newly_marked(@reached, first, old @is_reached, @is_reached)
    invariant @trails.are_carried(@routine, @register, @direction, starts, @reached, first)

    proof paths.carries_to_itself(@routine, @register, @direction, starts, node)
    rank = @trails.ranking.positions[node]
    if not replace(edit @is_reached[rank], true) { @reached.push(rank) }
  }

  var next = first
  while next < @reached.size {
    invariant first <= next <= @reached.size
    invariant every start in starts { @trails.is_marked(@is_reached, start) }
    invariant are_newly_marked(@reached, first, old @is_reached, @is_reached)
    invariant @trails.are_carried(@routine, @register, @direction, starts, @reached, first)
    invariant @trails.are_followed(
      @routine, @register, @direction, @is_reached, @reached, first, next,
    )

    if @reached.get(next + lookahead) is some(later) {
      steps.prefetch(steps.graph.first_edge(later))
      @trails.changes.prefetch(later)
    }

    from = @reached[next]
    next += 1
    is_set = @trails.changes[from].has(machine.register(@register))
    prove is_set == sets(@routine, @trails.ranking.nodes[from], @register)
    if is_set { continue }
    targets = steps.graph.successors(from)
    prove every to: u32 {
      passes(@routine, @register, @direction, @trails.ranking.nodes[from], to)
        == (to < @is_reached.size and targets.has(@trails.ranking.positions[to]))
    }

    for way, to in targets {
      invariant first < next <= @reached.size and @reached[next - 1] == from
      invariant every done in targets[..way] { done < @is_reached.size and @is_reached[done] }
      invariant every start in starts { @trails.is_marked(@is_reached, start) }
      invariant are_newly_marked(@reached, first, old @is_reached, @is_reached)
      invariant @trails.are_carried(@routine, @register, @direction, starts, @reached, first)
      invariant @trails.are_followed(
        @routine,
        @register,
        @direction,
        @is_reached,
        @reached,
        first,
        next - 1,
      )

      if replace(edit @is_reached[to], true) { continue }
      is_due_soon = @reached.size - next < lookahead
      if is_due_soon {
        steps.prefetch(steps.onward[steps.graph.first_edge(from) + way])
      }

      proof paths.carries_on(
        @routine,
        @register,
        @direction,
        starts,
        @trails.ranking.nodes[from],
        @trails.ranking.nodes[to],
      )
      @reached.push(to)
    }
  }

  prove every node: u32 {
    if carries_from_any(@routine, @register, @direction, starts, node) { @has(node) }
  } by {
    misses_nothing(self, starts, node)
  }
}

// The ranks from `first` on are just those that have been marked since `before`.
spec fn are_newly_marked(ranks: [u32], first: Int, before: [Bool], marks: [Bool]) -> Bool {
  marks.size == before.size
    and 0 <= first <= ranks.size
    and (every index in first..ranks.size {
      ranks[index] < marks.size and marks[ranks[index]] and not before[ranks[index]]
    })
    and (every rank in 0..marks.size {
      if before[rank] { marks[rank] }
    })
    and every rank in 0..marks.size {
      if marks[rank] and not before[rank] {
        any index in first..ranks.size { ranks[index] == rank }
      }
    }
}

spec fn Trails.are_carried(
  self,
  routine: Routine,
  register: Register,
  direction: Direction,
  starts: [u32],
  ranks: [u32],
  first: Size,
) -> Bool {
  every index in first..ranks.size {
    ranks[index] < @ranking.nodes.size
      and carries_from_any(routine, register, direction, starts, @ranking.nodes[ranks[index]])
  }
}

spec fn Trails.are_followed(
  self,
  routine: Routine,
  register: Register,
  direction: Direction,
  marks: [Bool],
  ranks: [u32],
  first: Size,
  end: Int,
) -> Bool {
  end <= ranks.size and every index in first..end {
    ranks[index] < @ranking.nodes.size and every to: u32 {
      if passes(routine, register, direction, @ranking.nodes[ranks[index]], to) {
        @is_marked(marks, to)
      }
    }
  }
}

pub proof fn misses_nothing(search: Search, starts: [u32], node: u32) {
  require every start in starts { search.has(start) }
  require carries_from_any(search.routine, search.register, search.direction, starts, node)
  claim search.has(node)

  prove every start in starts {
    if carries(search.routine, search.register, search.direction, start, node) { search.has(node) }
  } by {
    prove every walk: Walk {
      if is_trail(search.routine, search.register, search.direction, walk.nodes, start, node) {
        search.has(node)
      }
    } by {
      prove every step in 0..walk.nodes.size { search.has(walk.nodes[step]) }
    }
  }
}
