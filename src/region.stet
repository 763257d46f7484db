// Works out each region's kind, its way out, and what it reads and changes.
import ./layout { Layout }
import ./machine { Locations, nowhere }
import ./routine { Routine }
import ./spans { Shape, Span }
import ./tree { Extent, Part, Tree }
import ./walks { leads_to }

pub table Kind | noun: Str {
  sequence     | "sequence"
  choice       | "choice"
  loop         | "loop"
  tangle       | "tangle"
  unreachable  | "unreachable code"
  routine      | "routine"  // Holds the live code and the unreachable code, if there's any.
}

// Joins two nodes of the routine's flow graph.
pub data Edge { from: u32, to: u32 }

pub data Region {
  kind: Kind = :sequence,
  reads: Locations = nowhere,
  changes: Locations = nowhere,
  test_count: u32 = 0,       // Its own parts that are branches, or switches with several ways.
  exit_path_count: u32 = 0,  // The parts that are on a loop's way out.
  exit: Edge? = none,        // One of the edges that leave it, which all go to the same place.
  to_start: Edge? = none,    // An edge from one of its parts back to its start.
  to_middle: Edge? = none,   // An edge that closes a circle of its parts, and avoids its start.
}

// What holds of every region.
pub spec fn Region.is_true_of(self, routine: Routine, layout: Layout, extent: Extent) -> Bool {
  (if @exit is some(edge) { leads_to(routine.flow, edge.from, edge.to) })
    and if @kind is :loop {
      @to_start is some(edge)
        and leads_to(routine.flow, edge.from, edge.to)
        and layout.positions.get(edge.from) is some(from)
        and extent.start <= from < extent.end
        and layout.nodes.get(extent.start) == edge.to
    }
}

// Returns the tree's regions by their numbers. The tree was made from `spans`.
pub fn survey(
  routine: Routine,
  layout: Layout,
  tree: Tree,
  spans: [Span],
  ranks: [u32],
) -> List<Region> {
  require spans.size == tree.extents.size
  claim result.size == tree.extents.size
  claim every number, region in result { region.is_true_of(routine, layout, tree.extents[number]) }

  var so_far = Survey { routine, layout, tree, ranks }
  for span in spans { so_far.add_region(span.shape) }
  so_far.regions
}

type Survey {
  routine: read Routine,
  layout: read Layout,
  tree: read Tree,
  ranks: [u32],  // By node. An edge leads to a lower rank unless it closes a circle.
  regions: List<Region> = [],
}
  claim @regions.size <= @tree.extents.size
  claim every number, region in @regions {
    region.is_true_of(@routine, @layout, @tree.extents[number])
  }

// It looks only at the region's own parts, so that deep nesting costs nothing extra.
fn Survey.add_region(edit self, shape: Shape) {
  extent = @tree.extents[@regions.size]
  var region = Region {}
  for part in @tree.parts(:region(u32(@regions.size))) {
    match part {
      :region(number) => {
        inner = @regions[number]
        region.note_effects(inner.reads, inner.changes)
        if inner.exit is some(edge) { @note_edge(edit region, extent, edge) }
      }
      :instruction(position) => {
        from = @layout.nodes[position]
        instruction = @routine.instructions[from]
        region.note_effects(instruction.reads(), instruction.changes())
        if shape is :unreachable { continue }
        targets = @routine.flow.successors(from)
        if targets.size > 1 { region.test_count += 1 }
        for to in targets { @note_edge(edit region, extent, Edge { from, to }) }
      }
    }
  }

  region.kind = kind_of(shape, region.to_start is not none, region.to_middle is not none)
  @regions.push(region)
}

table kind_of(shape: Shape, returns_to_start: Bool, circles_elsewhere: Bool) -> Kind {
  :sequence      | _     | _     => :sequence
  :unreachable   | _     | _     => :unreachable
  :live_and_dead | _     | _     => :routine
  :prime         | _     | true  => :tangle
  :prime         | true  | false => :loop
  :prime         | false | false => :choice
}

fn Survey.note_edge(self, edit region: Region, extent: Extent, edge: Edge) {
  if not (extent.has(@layout.positions[edge.from]) and extent.has(@layout.positions[edge.to])) {
    region.exit = edge
  } else if edge.to == @layout.nodes[extent.start] {
    region.to_start = edge
  } else if @ranks[edge.to] >= @ranks[edge.from] {
    region.to_middle = edge
  }
}

fn Region.note_effects(edit self, reads: Locations, changes: Locations) {
  @reads = @reads.union(reads)
  @changes = @changes.union(changes)
}
