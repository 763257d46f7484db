// The rules for a region, in terms of the routine's own instructions and edges.
import graph { Graph }
import ./layout { Layout }
import ./tree { Extent }
import ./walks { can_run, leads_to }

pub spec fn is_in(layout: Layout, extent: Extent, node: u32) -> Bool {
  node < layout.positions.size and extent.start <= layout.positions[node] < extent.end
}

// Control can get to `from`, and go straight on to `to`.
pub spec fn can_step(flow: Graph, from: u32, to: u32) -> Bool {
  can_run(flow, from) and leads_to(flow, from, to)
}

pub spec fn is_way_out(flow: Graph, layout: Layout, extent: Extent, from: u32, to: u32) -> Bool {
  can_step(flow, from, to) and is_in(layout, extent, from) and not is_in(layout, extent, to)
}

pub spec fn only_leaves_for(flow: Graph, layout: Layout, extent: Extent, place: u32?) -> Bool {
  every from: u32 {
    every to: u32 {
      if is_way_out(flow, layout, extent, from, to) { place == to }
    }
  }
}

// The routine's own start needs no mention, since it's at position 0.
pub spec fn is_only_entered_at_start(flow: Graph, layout: Layout, extent: Extent) -> Bool {
  every from: u32 {
    every to: u32 {
      if can_step(flow, from, to)
          and is_in(layout, extent, to)
          and not is_in(layout, extent, from) {
        layout.positions[to] == extent.start
      }
    }
  }
}
