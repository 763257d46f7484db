// Finds the jumps back: the steps of control to an instruction that it must already have passed.
import graph { Graph }
import ./layout { Layout }
import ./order { has_live_code_first }
import ./region { Edge, predecessor_ranges }
import ./rules { can_return_to, can_step, is_in, is_jump_back, is_only_entered_at_start }
import ./tree { Extent }

pub spec fn is_laid_out(flow: Graph, layout: Layout) -> Bool {
  layout.nodes.size == flow.node_count
    and has_live_code_first(layout, flow)
    and flow.successors(flow.node_count - 1).is_empty()
}

// Returns them in the listing's order of where they come from. `dominated_ends` is the Order's.
pub fn find_back(flow: Graph, layout: Layout, dominated_ends: [u32]) -> List<Edge> {
  require dominated_ends.size == layout.live_count
  proved require is_laid_out(flow, layout)
  claim every edge in result {
    is_jump_back(flow, edge.from, edge.to) and can_return_to(flow, edge.to)
  }

  check_ways_in(flow, layout, dominated_ends)
  var found = List<Edge>()
  for from in 0..u32(layout.positions.size) {
    at = layout.positions[from]
    if at >= layout.live_count { continue }
    for to in flow.successors(from) {
      start = layout.positions[to]
      if start <= at < dominated_ends[start] {
        proof rules.jumps_back(flow, layout, Extent { start, end: dominated_ends[start] }, from, to)
        found.push(Edge { from, to })
      }
    }
  }

  found
}

// The search for dominators is only tested, so a mistake in it stops here before it makes up a
// loop. Each range is checked only at the starts of the largest ones inside it, which takes linear
// time.
fn check_ways_in(flow: Graph, layout: Layout, ends: [u32]) {
  proved require is_laid_out(flow, layout)
  claim every start, end in ends {
    is_only_entered_at_start(flow, layout, Extent { start: u32(start), end })
  }

  predecessors = predecessor_ranges(flow, layout)
  for start in reverse 0..u32(ends.size) {
    invariant every done in start..ends.size {
      is_only_entered_at_start(flow, layout, Extent { start: u32(done), end: ends[done] })
    }

    end = ends[start]
    var inner = start + 1
    while inner < end {
      invariant every from: u32 {
        every to: u32 {
          if can_step(flow, from, to)
              and layout.positions.get(to) is some(at)
              and start < at < inner {
            is_in(layout, Extent { start, end }, from)
          }
        }
      }

      entered_from = predecessors[layout.nodes[inner]]
      if entered_from.start < start or entered_from.end > end or not inner < ends[inner] <= end {
        panic("control enters what an instruction dominates only through it")
      }

      inner = ends[inner]
    }
  }
}
