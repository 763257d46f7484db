// The rules for a region, in terms of the routine's own instructions and edges.
import graph { Graph }
import ./layout { Layout }
import ./machine { Effects, Instruction }
import ./routine { Routine }
import ./tree { Extent }
import ./walks { Walk, can_run, is_walk, leads_to, runs_along, runs_on }

pub spec fn is_in(layout: Layout, extent: Extent, node: u32) -> Bool {
  node < layout.positions.size and extent.start <= layout.positions[node] < extent.end
}

// Control can get to `from`, and go straight on to `to`.
pub spec fn can_step(flow: Graph, from: u32, to: u32) -> Bool {
  can_run(flow, from) and leads_to(flow, from, to)
}

pub spec fn is_way_out(flow: Graph, layout: Layout, extent: Extent, from: u32, to: u32) -> Bool {
  can_step(flow, from, to) and is_in(layout, extent, from) and not is_in(layout, extent, to)
}

pub spec fn only_leaves_for(flow: Graph, layout: Layout, extent: Extent, place: u32?) -> Bool {
  every from: u32 {
    every to: u32 {
      if is_way_out(flow, layout, extent, from, to) { place == to }
    }
  }
}

// The routine's own start needs no mention, since it's at position 0.
pub spec fn is_only_entered_at_start(flow: Graph, layout: Layout, extent: Extent) -> Bool {
  every from: u32 {
    every to: u32 {
      if can_step(flow, from, to)
          and is_in(layout, extent, to)
          and not is_in(layout, extent, from) {
        layout.positions[to] == extent.start
      }
    }
  }
}

// Control can get to the region's start, and from there back to it without leaving the region.
pub spec fn can_return_to_start(flow: Graph, layout: Layout, extent: Extent) -> Bool {
  layout.nodes.get(extent.start) is some(start) and can_run(flow, start) and any walk: Walk {
    walk.nodes.size > 1
      and is_walk(flow, walk.nodes, start, start)
      and every node in walk.nodes { is_in(layout, extent, node) }
  }
}

// Control can only have reached `from` by way of the start, so an edge back there closes a circle.
pub proof fn closes_a_circle(flow: Graph, layout: Layout, extent: Extent, from: u32, start: u32) {
  require is_only_entered_at_start(flow, layout, extent), layout.nodes.get(extent.start) == start
  require can_step(flow, from, start), is_in(layout, extent, from)
  claim can_return_to_start(flow, layout, extent)

  runs_on(flow, from, start)
  prove every walk: Walk {
    if is_walk(flow, walk.nodes, 0, from) { can_return_to_start(flow, layout, extent) }
  } by {
    entry = last_entry(layout, extent, walk.nodes)
    if entry > 0 {
      runs_along(flow, Walk { nodes: walk.nodes[..entry] }, walk.nodes[entry - 1])
    }

    prove walk.nodes[entry] == start
    is_a_circle(flow, layout, extent, Walk { nodes: walk.nodes[entry..] + [start] }, start)
  }
}

// The step after which a walk stays in the region.
pub spec fn last_entry(layout: Layout, extent: Extent, nodes: [u32]) -> Int {
  (nodes.find_last_where(node => not is_in(layout, extent, node)) else -1) + 1
}

proof fn is_a_circle(flow: Graph, layout: Layout, extent: Extent, walk: Walk, start: u32) {
  require layout.nodes.get(extent.start) == start, can_run(flow, start)
  require walk.nodes.size > 1, is_walk(flow, walk.nodes, start, start)
  require every node in walk.nodes { is_in(layout, extent, node) }
  claim can_return_to_start(flow, layout, extent)
}

// Control can take this step, and can't have got to `from` without passing `to`.
pub spec fn is_jump_back(flow: Graph, from: u32, to: u32) -> Bool {
  opaque
  can_step(flow, from, to) and every walk: Walk {
    if is_walk(flow, walk.nodes, 0, from) { walk.nodes.has(to) }
  }
}

// Control can get to this node, and from there back to it.
pub spec fn can_return_to(flow: Graph, node: u32) -> Bool {
  opaque
  can_run(flow, node) and any walk: Walk {
    walk.nodes.size > 1 and is_walk(flow, walk.nodes, node, node)
  }
}

// An edge to the only way into a range, from inside it, is a jump back and closes a circle.
pub proof fn jumps_back(flow: Graph, layout: Layout, extent: Extent, from: u32, start: u32) {
  require is_only_entered_at_start(flow, layout, extent), layout.nodes.get(extent.start) == start
  require can_step(flow, from, start), is_in(layout, extent, from)
  claim is_jump_back(flow, from, start), can_return_to(flow, start)

  closes_a_circle(flow, layout, extent, from, start)
  prove every walk: Walk {
    if is_walk(flow, walk.nodes, 0, from) { walk.nodes.has(start) }
  } by {
    entry = last_entry(layout, extent, walk.nodes)
    if entry > 0 {
      runs_along(flow, Walk { nodes: walk.nodes[..entry] }, walk.nodes[entry - 1])
    }

    // The walk ends inside the range, so it came in at the start.
    prove walk.nodes[entry] == start
  }
}

// These are just what the instructions at the positions `start..end` read and change.
pub spec fn are_effects(
  routine: Routine,
  layout: Layout,
  start: Int,
  end: Int,
  effects: Effects,
) -> Bool {
  every bit in 0..32 {
    effects.reads.has_bit(bit)
        == (any at in start..end { instruction_at(routine, layout, at).reads().has_bit(bit) })
      and effects.changes.has_bit(bit)
        == any at in start..end { instruction_at(routine, layout, at).changes().has_bit(bit) }
  }
}

spec fn instruction_at(routine: Routine, layout: Layout, position: Int) -> Instruction {
  node = layout.nodes.get(position) else return :nop
  routine.instructions.get(node) else :nop
}
