// A routine's regions, with what kind each is and what it reads and changes.
import graph { Graph }
import parallel
import ./demand { Demand }
import ./jumps
import ./layout { Layout }
import ./machine { Effects, Locations }
import ./order { reading_order }
import ./region { Kind, Region, survey }
import ./routine { Routine }
import ./rules { can_return_to, is_jump_back }
import ./spans
import ./trails { Trails }
import ./tree { Extent, Part, Tree }

pub type Outline {
  pub readonly routine: Routine,
  pub readonly tree: Tree,
  pub readonly regions: List<Region>,  // By the tree's numbers.
  pub readonly trails: Trails,
  pub readonly demands: List<Demand>,  // By register.
  pub readonly layout: Layout,
  in_order: List<u32> = [],  // The regions in reading order, where each comes before its parts.
  // The same, for each kind. The loops include the instructions where a tangle's loops start.
  by_kind: List<List<Part>> = [],
  last_jumps_back: Map<u32, u32> = Map(),  // By those instructions. See `last_jump_back_to`.
  depths: List<u32> = [],                  // How many regions are around each region.
  is_exit_path: List<Bool> = [],           // By a part's first position. See `is_on_way_out`.
}
  // Every instruction has exactly one position, by Layout's claims, and so does the caller.
  claim @layout.nodes.size == @routine.instructions.size + 1
  // The top region holds every instruction.
  claim @tree.extents.last() is some(top)
    and top.start == 0
    and top.end == @routine.instructions.size
  claim @regions.size == @tree.extents.size
  // Every region keeps the rules on ways in and out, loops, reads and changes.
  claim every number, region in @regions {
    region.is_true_of(@routine, @layout, @tree.extents[number])
  }
  claim jumps.is_laid_out(@routine.flow, @layout)
  claim @trails.are_of(@routine) and @demands.size == machine.register_count
  claim every register, demand in @demands { demand.is_of(@routine, @layout, u8(register)) }
  // Where a tangle's loop starts, the jump is really a jump back, and control can get there and
  // return.
  claim every start, from in @last_jumps_back {
    is_jump_back(@routine.flow, from, start) and can_return_to(@routine.flow, start)
  }

// Every instruction has an innermost region, and `Tree.innermost` claims that it has only one.
pub proof fn no_instruction_is_left_out(outline: Outline, instruction: u32) {
  require instruction < outline.routine.instructions.size
  claim outline.tree.innermost(outline.layout.positions[instruction]) is not none
}

pub fn Outline.new(take routine: Routine) -> Outline {
  require routine.flow.node_count == routine.instructions.size + 1
  require routine.flow.successors(routine.instructions.size).is_empty()
  claim identical(result.routine, old routine)

  ordered = reading_order(routine.flow)
  found = spans.find(ordered)
  dominated_ends = take ordered.dominated_ends
  layout = take ordered.layout  // The rest of the order is freed here, before memory peaks.
  count = routine.instructions.size
  var tree = Tree(count)
  for span in found { _ = tree.wrap(Extent { start: span.start, end: span.end }) }
  top = tree.extent(tree.root())
  if top.start != 0 or top.end != count { panic("the last region is the whole routine") }

  finish_times = finish_times_of(routine.flow)
  regions = survey(routine, layout, tree, found, finish_times)
  trails = Trails(routine, layout)
  demands = parallel.filled_by(
    machine.register_count,
    number => Demand(routine, layout, trails, u8(number)),
  )
  var outline = Outline { routine, tree, regions, trails, demands, layout }
  outline.mark_exit_paths(finish_times)
  outline.index_regions()
  if outline.count_of(:tangle) > 0 { outline.add_loops_in_tangles(dominated_ends) }
  outline
}

fn Outline.mark_exit_paths(edit self, finish_times: [u32]) {
  var is_exit_path = List.filled(@layout.nodes.size, false), later_parts = List<Part>()
  for number in 0..u32(@regions.size) {
    if @regions[number].kind is not :loop { continue }
    extent = @tree.extents[number]

    // In this order, a part comes after all those that it leads to, apart from the loop's first.
    // That one is still unmarked, since only a loop around this one could mark it.
    later_parts.clear()
    later_parts.extend(@tree.parts(:region(number))[1..])
    later_parts.sort_by_int(part => finish_times[@start_of(part)])
    var count: u32 = 0
    for part in later_parts {
      if @ways(part)
          .all(to => not extent.has(@layout.positions[to]) or is_exit_path[@layout.positions[to]]) {
        is_exit_path[@tree.extent(part).start] = true
        count += 1
      }
    }

    @regions[number].exit_path_count = count
  }

  @is_exit_path = is_exit_path
}

fn Outline.index_regions(edit self) {
  count = @regions.size
  var in_order = List.filled_by(count, index => u32(count - 1 - index))
  in_order.sort_by_int(number => @tree.extents[number].start)
  @by_kind = Kind.all.map(kind => {
    in_order.filter(number => @regions[number].kind == kind).map(number => Part.region(number))
  })

  @depths = List.filled(count, 0)
  for number in in_order { @depths[number] = u32(@depth(:region(number))) }
  @in_order = in_order
}

fn Outline.add_loops_in_tangles(edit self, dominated_ends: [u32]) {
  proved require jumps.is_laid_out(@routine.flow, @layout)

  for jump in jumps.find_back(@routine.flow, @layout, dominated_ends) {
    // The smallest region that holds both ends is the one around the largest part that it enters.
    entered = @entered(@part_for(jump.from), jump.to)
    around = @tree.parent(entered) else panic("the top region holds both ends")
    if @regions[around].kind is :tangle { @last_jumps_back[jump.to] = jump.from }
  }

  // The sort is stable, so an instruction stays after the regions that begin with it.
  starts = @last_jumps_back.map((start, _) => @part_for(start))
  edit loops = @by_kind[Int(Kind.loop)]
  loops.append(starts)
  loops.sort_by_int(part => @tree.extent(part).start)
}

// Numbers the live nodes in the order that a depth-first search finishes them. An edge leads to an
// earlier time unless it closes a circle.
fn finish_times_of(flow: Graph) -> List<u32> {
  var finish_times = List.filled(flow.node_count, u32(0))

  // allow(slow-guard): it checks just one node.
  for time, node in flow.postorder([0]) { finish_times[node] = u32(time) }
  finish_times
}

// Returns the instruction by which control enters a part.
pub fn Outline.start_of(self, part: Part) -> u32 { @layout.nodes[@tree.extent(part).start] }

pub fn Outline.part_for(self, instruction: u32) -> Part {
  :instruction(@layout.positions[instruction])
}

pub fn Outline.is_live(self, part: Part) -> Bool { @tree.extent(part).start < @layout.live_count }

pub fn Outline.effects(self, part: Part) -> Effects {
  if part is :region(number) { return @regions[number].effects }
  @routine.instructions[@start_of(part)].effects()
}

// Returns the nodes that control can go to from a part. They may include the caller.
pub fn Outline.ways(self, part: Part) -> [u32] {
  :region(number) = part else return @routine.flow.successors(@start_of(part))
  exit = @regions[number].exit else return []
  at = @layout.positions[exit.to]
  @layout.nodes[at..at + 1]
}

// Returns the largest part that control enters when it goes from a part to an instruction.
pub fn Outline.entered(self, from: Part, instruction: u32) -> Part {
  origin = @tree.extent(from).start
  target = @layout.positions[instruction]
  index = @in_order.partition_point(number => {
    extent = @tree.extents[number]
    extent.start < target or (extent.start == target and extent.has(origin))
  })

  if @in_order.get(index) is some(number) and @tree.extents[number].start == target {
    :region(number)
  } else {
    :instruction(target)
  }
}

// Returns the first part of a kind that's inside this one or comes after it.
pub fn Outline.next_of_kind(self, kind: Kind, from: Part) -> Part? {
  @of_kind_after(kind, from).first()
}

// Returns the first instruction that reads or changes a location, inside a part or after it.
pub fn Outline.next_access(self, location: Locations, from: Part) -> Part? {
  extent = @tree.extent(from)
  first = if from is :region(_) { extent.start } else { extent.end }

  // This goes in the listing's order, since hopping about a huge one is many times slower.
  var nearest: u32? = none
  for node, instruction in @routine.instructions {
    at = @layout.positions[node]
    if at >= first and instruction.reads().union(instruction.changes()).has(location) {
      nearest = min(at, nearest else at)
    }
  }

  :instruction(try nearest)
}

// Returns how many loops are inside a part, at any depth.
pub fn Outline.loop_count_in(self, part: Part) -> Int {
  end = @tree.extent(part).end
  @of_kind_after(:loop, part).partition_point(later => @tree.extent(later).start < end)
}

fn Outline.of_kind_after(self, kind: Kind, from: Part) -> [Part] {
  parts = @by_kind[Int(kind)]
  parts[parts.partition_point(part => not @comes_before(from, part))..]
}

// In the outline's order, a region comes before its parts, even if it has only one.
fn Outline.comes_before(self, part: Part, other: Part) -> Bool {
  (first, second) = (@tree.extent(part), @tree.extent(other))
  if first.start != second.start { return first.start < second.start }
  first.end > second.end or (part is :region(_) and other is :instruction(_))
}

// A loop starts at an instruction if a tangle is the smallest region that holds a jump back to it.
// Returns where the last such jump in the listing comes from.
pub fn Outline.last_jump_back_to(self, instruction: u32) -> u32? {
  claim if result is some(from) {
    is_jump_back(@routine.flow, from, instruction) and can_return_to(@routine.flow, instruction)
  }

  @last_jumps_back.get(instruction)
}

pub fn Outline.count_of(self, kind: Kind) -> Int { @by_kind[Int(kind)].size }

// Returns how many regions are around a part.
pub fn Outline.depth(self, part: Part) -> Int {
  parent = @tree.parent(part) else return 0
  @depths[parent] + 1
}

// A loop with several exits takes in the code from each of them to where they meet. Returns whether
// a part is such code, from which control can't get back to the loop's start.
pub fn Outline.is_on_way_out(self, part: Part) -> Bool {
  parent = @tree.parent(part) else return false
  start = @tree.extent(part).start
  start > @tree.extents[parent].start and @is_exit_path[start]
}
