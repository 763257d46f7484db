// A random routine's outline as a plain list, for working out answers the slow way. It takes the
// regions, their kinds and the order of their parts from the program, and outline.tests checks
// those.
import random
import ./listings { Code, Listing, random_listing }
import ./model { Nodes, both, without }
import ./outline { Outline }
import ./region { Kind }
import ./routine
import ./samples { nested_flow, random_flow }
import ./tree { Part }

// A region, or an instruction if it has no kind. `parent` and `parts` are indexes of other stops.
pub data Stop { part: Part, parent: Int?, kind: Kind?, nodes: Nodes, parts: List<Int> = [] }

// The stops are in reading order, where a region comes before its parts.
pub data Tour { listing: Listing, live: Nodes, outline: Outline, stops: List<Stop> = [] }

pub fn Tour.new(seed: u64) -> Tour {
  var rng = random.new(seed)
  flow = match rng.below(4) {
    0 => nested_flow(rng.next(), rng.between(200, 500))
    1 => nested_flow(rng.next(), rng.between(10, 60))
    else => random_flow(rng.next())
  }

  listing = random_listing(flow, edit rng)
  outline = Outline(routine.parse(listing.text))
  var tour = Tour { live: model.reached(listing.flow, 0), listing, outline }
  _ = tour.visit(tour.outline.tree.root(), none)
  tour
}

// Adds the stops for a part and all that's in it, and returns the first one's index.
fn Tour.visit(edit self, part: Part, parent: Int?) -> Int {
  index = @stops.size
  :region(number) = part else {
    @stops.push(Stop { part, parent, kind: none, nodes: model.only(@outline.start_of(part)) })
    return index
  }

  @stops.push(Stop { part, parent, kind: @outline.regions[number].kind, nodes: Nodes() })
  for inner in copy @outline.tree.parts(part) {
    inner_index = @visit(inner, index)
    @stops[index].nodes.add_all(copy @stops[inner_index].nodes)
    @stops[index].parts.push(inner_index)
  }

  index
}

// Returns the instruction by which control enters a stop, or its first if control never does.
pub fn Tour.start(self, stop: Stop) -> Int {
  entry = model.entries(@listing.flow, @live, stop.nodes).first_from(0)
  entry else stop.nodes.first_from(0) else panic("no part is empty")
}

pub fn Tour.ways(self, stop: Stop) -> List<Int> {
  if stop.kind is none { return @listing.flow[@start(stop)] }
  targets = model.targets_of(@listing.flow, both(stop.nodes, @live))
  without(targets, stop.nodes).iter().map(node => Int(node))
}

// Lists what a stop's instructions read or change, but counts more than `max_named` registers.
pub fn Tour.locations(self, stop: Stop, max_named: Int, used: fn(Code) -> List<Text>) -> Text {
  found = Set.of(stop.nodes.list().flat_map(node => used(@listing.code[node])))
  var names = List.filled_by(16, number => "r{number}").filter(name => found.has(name))
  if names.size > max_named { names = ["{names.size} registers"] }
  for name in ["memory", "input", "output"] {
    if found.has(name) { names.push(name) }
  }

  last = names.pop() else return "nothing"
  if names.is_empty() { last } else { "{names.join(", ")} and {last}" }
}
