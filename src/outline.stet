// A routine's regions, with what kind each is and what it reads and changes.
import graph { Graph }
import ./layout { Layout }
import ./machine { Locations }
import ./order { reading_order }
import ./region { Kind, Region, survey }
import ./routine { Routine }
import ./spans
import ./tree { Extent, Part, Tree }

pub type Outline {
  pub readonly routine: Routine,
  pub readonly tree: Tree,
  pub readonly regions: List<Region>,  // By the tree's numbers.
  layout: Layout,
  in_order: List<u32> = [],  // The regions in reading order, where each comes before its parts.
  by_kind: List<List<u32>> = [],  // The same, for each kind.
  depths: List<u32> = [],  // How many regions are around each region.
  is_exit_path: List<Bool> = [],  // By a part's first position. See `is_on_way_out`.
}
  // Every instruction has exactly one position, by Layout's claims, and so does the caller.
  claim @layout.nodes.size == @routine.instructions.size + 1
  // The top region holds every instruction.
  claim @tree.extents.last() is some(top)
    and top.start == 0
    and top.end == @routine.instructions.size
  claim @regions.size == @tree.extents.size
  // Every region keeps the rules on ways in and out, loops, reads and changes.
  claim every number, region in @regions {
    region.is_true_of(@routine, @layout, @tree.extents[number])
  }

// Every instruction has an innermost region, and `Tree.innermost` claims that it has only one.
pub proof fn no_instruction_is_left_out(outline: Outline, instruction: u32) {
  require instruction < outline.routine.instructions.size
  claim outline.tree.innermost(outline.layout.positions[instruction]) is not none
}

pub fn Outline.new(take routine: Routine) -> Outline {
  require routine.flow.node_count == routine.instructions.size + 1
  require routine.flow.successors(routine.instructions.size).is_empty()
  claim identical(result.routine, old routine)

  ordered = reading_order(routine.flow)
  found = spans.find(ordered)
  layout = take ordered.layout  // The rest of the order is freed here, before memory peaks.
  count = routine.instructions.size
  var tree = Tree(count)
  for span in found { _ = tree.wrap(Extent { start: span.start, end: span.end }) }
  top = tree.extent(tree.root())
  if top.start != 0 or top.end != count { panic("the last region is the whole routine") }

  ranks = finishing_ranks(routine.flow)
  regions = survey(routine, layout, tree, found, ranks)
  var outline = Outline { routine, tree, regions, layout }
  outline.mark_exit_paths(ranks)
  outline.index_regions()
  outline
}

fn Outline.mark_exit_paths(edit self, ranks: [u32]) {
  var is_exit_path = List.filled(@layout.nodes.size, false), later_parts = List<Part>()
  for number in 0..u32(@regions.size) {
    if @regions[number].kind is not :loop { continue }
    extent = @tree.extents[number]

    // In this order, a part comes after all those that it leads to, apart from the loop's first.
    // That one is still unmarked, since only a loop around this one could mark it.
    later_parts.clear()
    later_parts.extend(@tree.parts(:region(number))[1..])
    later_parts.sort_by_int(part => ranks[@start_of(part)])
    var count: u32 = 0
    for part in later_parts {
      if @ways(part)
          .all(to => not extent.has(@layout.positions[to]) or is_exit_path[@layout.positions[to]]) {
        is_exit_path[@tree.extent(part).start] = true
        count += 1
      }
    }

    @regions[number].exit_path_count = count
  }

  @is_exit_path = is_exit_path
}

fn Outline.index_regions(edit self) {
  count = @regions.size
  var in_order = List.filled_by(count, index => u32(count - 1 - index))
  in_order.sort_by_int(number => @tree.extents[number].start)
  @by_kind = Kind.all.map(kind => in_order.filter(number => @regions[number].kind == kind))
  @depths = List.filled(count, 0)
  for number in in_order { @depths[number] = u32(@depth(:region(number))) }
  @in_order = in_order
}

// Numbers the live nodes in the order that a depth-first search finishes them. An edge leads to a
// lower rank unless it closes a circle.
fn finishing_ranks(flow: Graph) -> List<u32> {
  var ranks = List.filled(flow.node_count, u32(0))

  // allow(slow-guard): it checks just one node.
  for rank, node in flow.postorder([0]) { ranks[node] = u32(rank) }
  ranks
}

// Returns the instruction by which control enters a part.
pub fn Outline.start_of(self, part: Part) -> u32 { @layout.nodes[@tree.extent(part).start] }

pub fn Outline.part_for(self, instruction: u32) -> Part {
  :instruction(@layout.positions[instruction])
}

// Returns what a part reads, and what it changes.
pub fn Outline.effects(self, part: Part) -> (Locations, Locations) {
  if part is :region(number) { return (@regions[number].reads, @regions[number].changes) }
  instruction = @routine.instructions[@start_of(part)]
  (instruction.reads(), instruction.changes())
}

// Returns the nodes that control can go to from a part. They may include the caller.
pub fn Outline.ways(self, part: Part) -> [u32] {
  :region(number) = part else return @routine.flow.successors(@start_of(part))
  exit = @regions[number].exit else return []
  at = @layout.positions[exit.to]
  @layout.nodes[at..at + 1]
}

// Returns the largest part that control enters when it goes from a part to an instruction.
pub fn Outline.entered(self, from: Part, instruction: u32) -> Part {
  source = @tree.extent(from).start
  target = @layout.positions[instruction]
  index = @in_order.partition_point(number => {
    extent = @tree.extents[number]
    extent.start < target or (extent.start == target and extent.has(source))
  })

  if @in_order.get(index) is some(number) and @tree.extents[number].start == target {
    :region(number)
  } else {
    :instruction(target)
  }
}

// Returns the first region of a kind that's inside a part or comes after it.
pub fn Outline.next_of_kind(self, kind: Kind, from: Part) -> Part? {
  here = @tree.extent(from)
  numbers = @by_kind[Int(kind)]
  index = numbers.partition_point(number => {
    extent = @tree.extents[number]
    extent.start < here.start or (extent.start == here.start and extent.end >= here.end)
  })

  :region(try numbers.get(index))
}

pub fn Outline.count_of(self, kind: Kind) -> Int { @by_kind[Int(kind)].size }

// Returns how many regions are around a part.
pub fn Outline.depth(self, part: Part) -> Int {
  parent = @tree.parent(part) else return 0
  @depths[parent] + 1
}

// A loop with several exits takes in the code from each of them to where they meet. Returns whether
// a part is such code, from which control can't get back to the loop's start.
pub fn Outline.is_on_way_out(self, part: Part) -> Bool {
  parent = @tree.parent(part) else return false
  start = @tree.extent(part).start
  start > @tree.extents[parent].start and @is_exit_path[start]
}
