// A random routine's outline as a plain list, for working out answers the slow way. It takes the
// regions, their kinds and the order of their parts from the program, and outline.tests checks
// those.
import random
import ./command { Move }
import ./listings { Code, Listing, random_listing }
import ./model { Nodes, both, without }
import ./outline { Outline }
import ./region { Kind }
import ./routine
import ./samples { nested_flow, random_flow }
import ./speech
import ./tree { Part }

// A region, or an instruction if it has no kind. `parent` and `parts` are indexes of other stops.
pub data Stop {
  part: Part,
  parent: Int?,
  kind: Kind?,
  nodes: Nodes,
  parts: List<Int> = [],
  goes_back_from: Int? = none,  // The last jump back, if one of a tangle's loops starts here.
}

// Whether `find` stops here for this kind, and `summary` counts it.
pub fn Stop.counts_as(self, kind: Kind) -> Bool {
  @kind == kind or (kind is :loop and @goes_back_from is not none)
}

// The stops are in reading order, where a region comes before its parts.
pub data Tour { listing: Listing, live: Nodes, outline: Outline, stops: List<Stop> = [] }

pub fn Tour.new(seed: u64) -> Tour {
  var rng = random.new(seed)
  flow = match rng.below(4) {
    0 => nested_flow(rng.next(), rng.between(200, 500))
    1 => nested_flow(rng.next(), rng.between(10, 60))
    else => random_flow(rng.next())
  }

  Tour.of(random_listing(flow, edit rng))
}

pub fn Tour.of(take listing: Listing) -> Tour {
  outline = Outline(routine.parse(listing.text))
  var tour = Tour { live: model.reached(listing.flow, 0), listing, outline }
  _ = tour.visit(tour.outline.tree.root(), none)
  tour.mark_loops_in_tangles()
  tour
}

fn Tour.mark_loops_in_tangles(edit self) {
  for (from, to) in model.jumps_back(@listing.flow) {
    if @stops[@smallest_region(from, to)].kind != :tangle { continue }
    index = @instruction_stop(to) else panic("every instruction has a stop")
    @stops[index].goes_back_from = max(from, @stops[index].goes_back_from else from)
  }
}

// Returns the index of the smallest region that holds both instructions.
fn Tour.smallest_region(self, one: Int, other: Int) -> Int {
  @stops.find_last_where(
    stop => stop.kind is not none and stop.nodes.has(one) and stop.nodes.has(other)
  ) else panic("the top holds every instruction")
}

pub fn Tour.instruction_stop(self, node: Int) -> Int? {
  @stops.find_where(stop => stop.kind is none and stop.nodes.has(node))
}

// Adds the stops for a part and all that's in it, and returns the first one's index.
fn Tour.visit(edit self, part: Part, parent: Int?) -> Int {
  index = @stops.size
  :region(number) = part else {
    @stops.push(Stop { part, parent, kind: none, nodes: model.only(@outline.start_of(part)) })
    return index
  }

  @stops.push(Stop { part, parent, kind: @outline.regions[number].kind, nodes: Nodes() })
  for inner in copy @outline.tree.parts(part) {
    inner_index = @visit(inner, index)
    @stops[index].nodes.add_all(copy @stops[inner_index].nodes)
    @stops[index].parts.push(inner_index)
  }

  index
}

// Returns the instruction by which control enters a stop, or its first if control never does.
pub fn Tour.start(self, stop: Stop) -> Int {
  entry = model.entries(@listing.flow, @live, stop.nodes).first_from(0)
  entry else stop.nodes.first_from(0) else panic("no part is empty")
}

pub fn Tour.ways(self, stop: Stop) -> List<Int> {
  if stop.kind is none { return @listing.flow[@start(stop)] }
  targets = model.targets_of(@listing.flow, both(stop.nodes, @live))
  without(targets, stop.nodes).iter().map(node => Int(node))
}

// Returns the index of the stop where README.md says that a move lands, or none if it's refused.
pub fn Tour.landing(self, here: Int, move: Move) -> Int? {
  stop = @stops[here]
  match move {
    :top => 0
    :inward => stop.parts.first()
    :part(number) => stop.parts.get(number - 1)
    :outward => stop.parent
    :next => @stops[try stop.parent].parts.first_where(other => other > here)
    :previous => @stops[try stop.parent].parts.last_where(other => other < here)
    :line(line) => {
      if line < 1 { return none }
      @instruction_stop(try @listing.lines.find_where(other => other >= line))
    }
    :label(name) => {
      @instruction_stop(try @listing.labels.find_where(names => names.has(name)))
    }
    :find(kind) => here + 1 + (try @stops[here + 1..].find_where(other => other.counts_as(kind)))
    :find_access(location) => here
      + 1
      + (try @stops[here + 1..].find_where(other => {
        if other.kind is not none { return false }
        code = @listing.code[other.nodes.list()[0]]
        (code.reads + code.changes).has(speech.locations(location))
      }))
    :trace(_, _, _) => panic("tracing.tests covers this move")
    :follow(way) => {
      target = try @ways(stop).get(way - 1)

      // Of the stops that have one start, the largest comes first.
      @stops.find_where(other => {
        is_around_here = other.kind is not none and other.nodes.has_all(stop.nodes)
        other.nodes.has(target) and not is_around_here and @start(other) == target
      })
    }
  }
}

// Lists what a stop's instructions read or change, but counts more than `max_named` registers.
pub fn Tour.locations(self, stop: Stop, max_named: Int, used: fn(Code) -> List<Text>) -> Text {
  found = Set.of(stop.nodes.list().flat_map(node => used(@listing.code[node])))
  var names = List.filled_by(16, number => "r{number}").filter(name => found.has(name))
  if names.size > max_named { names = ["{names.size} registers"] }
  for name in ["memory", "input", "output"] {
    if found.has(name) { names.push(name) }
  }

  last = names.pop() else return "nothing"
  if names.is_empty() { last } else { "{names.join(", ")} and {last}" }
}

pub fn Tour.can_run(self, stop: Stop) -> Bool { stop.nodes.has_any(@live) }

// Returns the instructions where control can arrive from `starts` before a register is set again.
fn Tour.arrivals(self, name: Text, starts: [Int], avoided: Nodes = Nodes()) -> Nodes {
  var found = Nodes(), pending = copy starts
  while pending.pop() is some(node) {
    if node == @listing.flow.size or avoided.has(node) or not found.add(node) { continue }
    if not @listing.code[node].changes.has(name) { pending.extend(@listing.flow[node]) }
  }

  found
}

pub fn Tour.uses_of(self, stop: Stop, name: Text) -> List<Int> {
  starts: List<Int> = if stop.parent is none { [0] } else { @ways(stop) }
  @arrivals(name, starts)
    .iter()
    .map(node => Int(node))
    .filter(node => @listing.code[node].reads.has(name))
}

// Follows each setting of a register forward. Returns the node that sets it, with the caller first,
// and the instructions that control can leave with that value.
pub fn Tour.settings(self, name: Text) -> List<(Int, Nodes)> {
  setters = Nodes.of(@live.list().filter(node => {
    @listing.code.get(node) is some(code) and code.changes.has(name)
  }))

  var found: List<(Int, Nodes)> = [(@listing.flow.size, without(@arrivals(name, [0]), setters))]
  for node in setters.iter() {
    var left = without(@arrivals(name, @listing.flow[node]), setters)
    left.add(node)
    found.push((node, left))
  }

  found
}

// Whether control can enter a stop, and read a register before it sets it or leaves.
pub fn Tour.needs(self, stop: Stop, name: Text) -> Bool {
  outside = without(model.all_below(@listing.flow.size), stop.nodes)
  @arrivals(name, [@start(stop)], outside).iter().any(node => @listing.code[node].reads.has(name))
}

// Whether a value that's set in a stop can leave it, and then be read.
pub fn Tour.gives(self, stop: Stop, name: Text, settings: [(Int, Nodes)]) -> Bool {
  var left = Nodes()
  for (setter, nodes) in settings {
    if stop.nodes.has(setter) { left.add_all(nodes) }
  }

  onward = model.targets_of(@listing.flow, both(left, stop.nodes))
  outside = if stop.kind is none { onward } else { without(onward, stop.nodes) }
  @arrivals(name, outside.iter().map(node => Int(node)))
    .iter()
    .any(node => @listing.code[node].reads.has(name))
}

pub fn Tour.sources_of(self, stop: Stop, settings: [(Int, Nodes)]) -> List<Int> {
  var ways_in = Nodes()
  for from, targets in @listing.flow {
    is_outside = stop.kind is none or not stop.nodes.has(from)
    if is_outside and targets.any(to => stop.nodes.has(to)) { ways_in.add(from) }
  }

  settings.filter_map(((setter, left)) => {
    is_at_start = setter == @listing.flow.size and stop.nodes.has(0)
    if is_at_start or left.has_any(ways_in) { setter } else { none }
  })
}
