// Finds the jumps back: the steps of control to an instruction that it must already have passed.
import graph { Graph }
import ./layout { Layout }
import ./region { Edge }

// Returns them in the listing's order of where they come from. `dominated_ends` is the Order's.
pub fn find_back(flow: Graph, layout: Layout, dominated_ends: [u32]) -> List<Edge> {
  var found = List<Edge>()
  for from in 0..u32(layout.positions.size) {
    at = layout.positions[from]
    if at >= layout.live_count { continue }
    for to in flow.successors(from) {
      start = layout.positions[to]
      if start <= at < dominated_ends[start] { found.push(Edge { from, to }) }
    }
  }

  found
}
