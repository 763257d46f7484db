// Works out each region's kind, its way out, and what it reads and changes.
import graph { Graph }
import ./layout { Layout }
import ./machine { Effects }
import ./order { has_live_code_first }
import ./routine { Routine }
import ./rules {
  are_effects, can_step, is_in, is_only_entered_at_start, is_way_out, only_leaves_for,
}
import ./spans { Shape, Span }
import ./tree { Extent, Part, Tree, boundary }
import ./walks { leads_to }

pub table Kind | noun: Str {
  sequence     | "sequence"
  choice       | "choice"
  loop         | "loop"
  tangle       | "tangle"
  unreachable  | "unreachable code"
  routine      | "routine"  // Holds the live code and the unreachable code, if there's any.
}

// Joins two nodes of the routine's flow graph.
pub data Edge { from: u32, to: u32 }

pub data Region {
  kind: Kind = :sequence,
  effects: Effects = Effects {},
  test_count: u32 = 0,       // Its own parts that are branches, or switches with several ways.
  exit_path_count: u32 = 0,  // The parts that are on a loop's way out.
  exit: Edge? = none,        // One of the edges that leave it, which all go to the same place.
  to_start: Edge? = none,    // An edge from one of its parts back to its start.
  to_middle: Edge? = none,   // An edge that closes a circle of its parts, and avoids its start.
}

// A region has one way in and one way out, and reads and changes just what its instructions do.
// Control can take each edge that it names, and can really return to its start if it's a loop.
pub spec fn Region.is_true_of(self, routine: Routine, layout: Layout, extent: Extent) -> Bool {
  is_only_entered_at_start(routine.flow, layout, extent)
    and only_leaves_for(routine.flow, layout, extent, @exit?.to)
    and are_effects(routine, layout, extent.start, extent.end, @effects)
    and @has_real_edges(routine.flow, layout, extent)
    and if @kind is :loop {
      @to_start is not none and rules.can_return_to_start(routine.flow, layout, extent)
    }
}

spec fn Region.has_real_edges(self, flow: Graph, layout: Layout, extent: Extent) -> Bool {
  (if @exit is some(edge) { is_way_out(flow, layout, extent, edge.from, edge.to) })
    and (if @to_start is some(edge) {
      is_inner(flow, layout, extent, edge) and layout.positions[edge.to] == extent.start
    })
    and if @to_middle is some(edge) {
      is_inner(flow, layout, extent, edge) and layout.positions[edge.to] != extent.start
    }
}

spec fn is_inner(flow: Graph, layout: Layout, extent: Extent, edge: Edge) -> Bool {
  can_step(flow, edge.from, edge.to)
    and is_in(layout, extent, edge.from)
    and is_in(layout, extent, edge.to)
}

// Returns the tree's regions by their numbers. The tree was made from `spans`.
pub fn survey(
  routine: Routine,
  layout: Layout,
  tree: Tree,
  spans: [Span],
  finish_times: [u32],
) -> List<Region> {
  require spans.size == tree.extents.size
  proved require belong_together(routine, layout, tree)
  claim result.size == tree.extents.size
  claim every number, region in result { region.is_true_of(routine, layout, tree.extents[number]) }

  var so_far = Survey {
    routine,
    layout,
    tree,
    finish_times,
    predecessors: predecessor_ranges(routine.flow, layout),
  }

  for span in spans { so_far.add_region(span.shape) }
  so_far.regions
}

spec fn belong_together(routine: Routine, layout: Layout, tree: Tree) -> Bool {
  layout.nodes.size == routine.flow.node_count
    and layout.nodes.size == routine.instructions.size + 1
    and has_live_code_first(layout, routine.flow)
    and routine.flow.successors(routine.instructions.size).is_empty()
    and every extent in tree.extents { extent.end <= routine.instructions.size }
}

type Survey {
  routine: read Routine,
  layout: read Layout,
  tree: read Tree,
  finish_times: [u32],  // By node. An edge leads to an earlier time unless it closes a circle.
  predecessors: List<Extent>,  // From `predecessor_ranges`.
  regions: List<Region> = [],
}
  claim belong_together(@routine, @layout, @tree)
  claim covers_predecessors(@predecessors, @routine.flow, @layout, @layout.nodes.size)
  claim @regions.size <= @tree.extents.size
  claim every number, region in @regions {
    region.is_true_of(@routine, @layout, @tree.extents[number])
  }

// The ranges cover the edges from the first `count` positions.
spec fn covers_predecessors(ranges: [Extent], flow: Graph, layout: Layout, count: Int) -> Bool {
  every from: u32 {
    every to: u32 {
      if can_step(flow, from, to) and layout.positions.get(from) is some(at) and at < count {
        to < ranges.size and ranges[to].start <= at < ranges[to].end
      }
    }
  }
}

// Returns a range of positions for each node, which has all the live code that leads straight to
// it.
pub fn predecessor_ranges(flow: Graph, layout: Layout) -> List<Extent> {
  claim covers_predecessors(result, flow, layout, layout.live_count)

  var ranges = List.filled(flow.node_count, Extent { start: u32.max_value(), end: 0 })
  for at in 0..u32(layout.live_count) {
    targets = flow.successors(layout.nodes[at])
    for index, to in targets {
      invariant every done in targets[..index] {
        done < ranges.size and ranges[done].start <= at < ranges[done].end
      }

      ranges[to] = Extent { start: min(ranges[to].start, at), end: max(ranges[to].end, at + 1) }
    }
  }

  ranges
}

// It looks only at the region's own parts, so that deep nesting costs nothing extra.
fn Survey.add_region(edit self, shape: Shape) {
  require @regions.size < @tree.extents.size

  number = u32(@regions.size)
  @check_ways_in(number)
  var region = @follow_edges(number)
  region.effects = @effects(number)
  region.kind = kind_of(shape, region.to_start is not none, region.to_middle is not none)
  if region.to_start is some(edge) {
    proof rules.closes_a_circle(@routine.flow, @layout, @tree.extents[number], edge.from, edge.to)
  }

  @regions.push(region)
}

table kind_of(shape: Shape, returns_to_start: Bool, circles_elsewhere: Bool) -> Kind {
  :sequence      | _     | _     => :sequence
  :unreachable   | _     | _     => :unreachable
  :live_and_dead | _     | _     => :routine
  :prime         | _     | true  => :tangle
  :prime         | true  | false => :loop
  :prime         | false | false => :choice
}

// The search for regions is only tested, so a mistake in it stops here before it misleads anyone.
fn Survey.check_ways_in(self, number: u32) {
  proved require number == @regions.size and number < @tree.extents.size
  claim is_only_entered_at_start(@routine.flow, @layout, @tree.extents[number])

  extent = @tree.extents[number]
  parts = @tree.parts(:region(number))
  for index, part in parts {
    invariant every from: u32 {
      every to: u32 {
        if can_step(@routine.flow, from, to)
            and @layout.positions.get(to) is some(at)
            and extent.start < at < boundary(@tree.extents[..number], parts, extent.start, index) {
          is_in(@layout, extent, from)
        }
      }
    }

    entered_from = @predecessors[@layout.nodes[@tree.extent(part).start]]
    if index > 0 and (entered_from.start < extent.start or entered_from.end > extent.end) {
      panic("control enters a region only at its start")
    }
  }
}

// Returns a region that has only its edges and its count of tests filled in.
fn Survey.follow_edges(self, number: u32) -> Region {
  proved require number == @regions.size and number < @tree.extents.size
  claim result.has_real_edges(@routine.flow, @layout, @tree.extents[number])
  claim only_leaves_for(@routine.flow, @layout, @tree.extents[number], result.exit?.to)

  extent = @tree.extents[number]
  parts = @tree.parts(:region(number))
  var region = Region {}
  for index, part in parts {
    spec done = boundary(@tree.extents[..number], parts, extent.start, index)

    invariant @has_followed(region, extent, done)

    match part {
      :region(inner) => if @regions[inner].exit is some(edge) {
        @note_edge(edit region, extent, edge)
      }
      :instruction(position) => if position < @layout.live_count {
        from = @layout.nodes[position]
        targets = @routine.flow.successors(from)
        if targets.size > 1 { region.test_count += 1 }
        for way, to in targets {
          invariant @has_followed(region, extent, position)
          invariant every seen in targets[..way] {
            is_in(@layout, extent, seen) or region.exit?.to == seen
          }

          @note_edge(edit region, extent, Edge { from, to })
        }
      }
    }
  }

  region
}

// The region's exit stands for every way out from the positions before `end`.
spec fn Survey.has_followed(self, region: Region, extent: Extent, end: Int) -> Bool {
  region.has_real_edges(@routine.flow, @layout, extent) and every from: u32 {
    every to: u32 {
      if is_way_out(@routine.flow, @layout, extent, from, to) and @layout.positions[from] < end {
        region.exit?.to == to
      }
    }
  }
}

fn Survey.note_edge(self, edit region: Region, extent: Extent, edge: Edge) {
  proved require can_step(@routine.flow, edge.from, edge.to) and is_in(@layout, extent, edge.from)
  proved require region.has_real_edges(@routine.flow, @layout, extent)
  claim region.has_real_edges(@routine.flow, @layout, extent)
  claim is_in(@layout, extent, edge.to) or region.exit?.to == edge.to
  claim if old region.exit is some(earlier) { region.exit?.to == earlier.to }

  at = @layout.positions[edge.to]
  if not extent.has(at) {
    if region.exit is some(other) and other.to != edge.to { panic("a region has one way out") }
    region.exit = edge
  } else if at == extent.start {
    region.to_start = edge
  } else if @finish_times[edge.to] >= @finish_times[edge.from] {
    region.to_middle = edge
  }
}

fn Survey.effects(self, number: u32) -> Effects {
  proved require number == @regions.size and number < @tree.extents.size
  spec extent = @tree.extents[number]
  claim are_effects(@routine, @layout, extent.start, extent.end, result)

  parts = @tree.parts(:region(number))
  var found = Effects {}
  for index, part in parts {
    spec done = boundary(@tree.extents[..number], parts, extent.start, index)

    invariant are_effects(@routine, @layout, extent.start, done, found)

    found = found.union(match part {
      :region(inner) => @regions[inner].effects
      :instruction(position) => @routine.instructions[@layout.nodes[position]].effects()
    })
  }

  found
}
