// A slow model of a routine's regions, which tries every way in and out. It takes the flow graphs
// of samples.tests, and shares no code with the program.
import bitset { BitSet }

pub type Nodes = BitSet

pub fn only(node: Int) -> Nodes { Nodes.of([node]) }

pub fn all_below(count: Int) -> Nodes { Nodes().complement(count) }

pub fn both(take nodes: Nodes, others: Nodes) -> Nodes {
  nodes.retain_all(others)
  nodes
}

pub fn without(take nodes: Nodes, others: Nodes) -> Nodes {
  nodes.remove_all(others)
  nodes
}

// Returns `start`, and all that control can reach from it without entering `avoided`.
pub fn reached(flow: [List<Int>], start: Int, avoided: Nodes = Nodes()) -> Nodes {
  var found = only(start), pending: List<Int> = [start]
  while pending.pop() is some(node) {
    if node == flow.size { continue }
    for target in flow[node] {
      if not avoided.has(target) and found.add(target) { pending.push(target) }
    }
  }

  found
}

// Returns the targets of these instructions' edges.
pub fn targets_of(flow: [List<Int>], nodes: Nodes) -> Nodes {
  var found = Nodes()
  for node in nodes.iter() {
    if node == flow.size { continue }
    for target in flow[node] { found.add(target) }
  }

  found
}

// Returns those of `nodes` that control can enter from outside, counting the routine's start.
pub fn entries(flow: [List<Int>], live: Nodes, nodes: Nodes) -> Nodes {
  var entered = targets_of(flow, without(live, nodes))
  entered.add(0)
  both(entered, nodes)
}

// Returns each step from A to B where A can run, and every path from the start to A passes B.
pub fn jumps_back(flow: [List<Int>]) -> List<(Int, Int)> {
  var found = List<(Int, Int)>()
  for from in both(reached(flow, 0), all_below(flow.size)).iter() {
    for to in flow[from] {
      if to == 0 or not reached(flow, 0, only(to)).has(from) { found.push((from, to)) }
    }
  }

  found
}

// Returns the first entry of each loop that control can't leave.
fn endless_starts(flow: [List<Int>]) -> List<Int> {
  onward = List.filled_by(flow.size + 1, node => reached(flow, node))
  List.filled_by(flow.size, node => node).filter(node => {
    onward[node].iter().all(other => onward[other].has(node))
      and entries(flow, onward[0], onward[node]).first_from(0) == node
  })
}

// Returns every region's instructions, sorted. As NOTES.md says, an endless loop is treated as if
// it could return just before its start. So a test takes the start's place, and the start moves to
// the end of the listing.
pub fn regions(flow: [List<Int>]) -> List<List<Size>> {
  starts = endless_starts(flow)
  caller = flow.size + starts.size
  var ending = flow.map(targets => targets.map(to => if to == flow.size { caller } else { to }))
  for start in starts {
    moved_to = ending.size
    ending.push(copy ending[start])
    ending[start] = [moved_to, caller]
  }

  var found = List<List<Size>>()
  for nodes in regions_if_loops_end(ending) {
    originals =
      nodes.map(node => if node < flow.size { node } else { Size(starts[node - flow.size]) })
    found.push_unique(Nodes.of(originals).list())
  }

  found.sorted()
}

fn regions_if_loops_end(flow: [List<Int>]) -> List<List<Size>> {
  size = flow.size
  whole = all_below(size)
  live = both(reached(flow, 0), whole)
  var hammocks = List<Nodes>(), plain = Nodes()
  for start in live.iter() {
    if flow[start].all(target => target == flow[start][0]) { plain.add(start) }
    for exit in 0..=size {
      nodes = reached(flow, start, only(exit))
      if not nodes.has(size) and entries(flow, live, nodes).list() == [start] {
        hammocks.push(nodes)
      }
    }
  }

  var found: List<List<Size>> = [whole.list()]
  if not live.has_all(whole) { found.push(without(whole, live).list()) }
  runs = hammocks.filter(nodes => plain.has_all(nodes))
  for nodes in hammocks {
    is_region = if plain.has_all(nodes) {
      nodes.count() > 1 and runs.count(run => run.has_all(nodes)) == 1
    } else {
      hammocks.all(
        other => not nodes.has_any(other) or other.has_all(nodes) or nodes.has_all(other)
      )
    }

    if is_region { found.push_unique(nodes.list()) }
  }

  found
}
