// Flow graphs for tests. Each is a list of every instruction's targets, and the list's size stands
// for the caller.
import graph { Graph }
import random
import ./outline { Outline }
import ./routine

pub fn to_graph(targets: [List<Int>]) -> Graph {
  Graph.filled_by(targets.size + 1, (edit edges, node) => {
    if node < targets.size { edges.add_all(targets[node]) }
  })
}

// Short jumps make nested regions and long ones make tangles, so each seed picks its own mix.
pub fn random_flow(seed: u64) -> List<List<Int>> {
  var rng = random.new(seed)
  size = rng.between(1, 24)
  reach = rng.between(1, 8)
  branchiness = rng.float()
  List.filled_by(size, node => {
    if not rng.chance(branchiness) { return [node + 1] }
    near = List.filled_by(3, _ => rng.between(max(node - reach, 0), min(node + reach + 2, size)))
    match rng.below(12) {
      0 => [size]
      1 => near
      2 | 3 => [near[0]]
      else => [near[0], node + 1]
    }
  })
}

// Passes on every flow graph of this size whose instructions have one or two targets.
pub fn each_flow<E>(size: Size, check: fn([List<Int>]) fails E) {
  var choices = List<List<Int>>()
  for first in 0..=size {
    choices.push([first])
    for second in 0..first { choices.push([first, second]) }
  }

  for number in 0..choices.size.pow(size) {
    check(
      List.filled_by(size, node => copy choices[number / choices.size.pow(node) % choices.size])
    )
  }
}

// Writes a routine with this flow, but for one more instruction at the end, which returns.
pub fn to_listing(flow: [List<Int>]) -> Text {
  var listing = ""
  for node, targets in flow {
    register = "r{node % 16}"
    code = match targets {
      [next] if next == node + 1 and node % 5 == 4 => "store {register}, -{node}"
      [next] if next == node + 1 => "add {register}, r{node * 7 % 16}, 1"
      [target] if target == flow.size => "ret {register}"
      [target] => "jump L{target}"
      [target, next] if next == node + 1 => "blt {register}, 0, L{target}"
      else => "switch {register}, {targets.map(target => "L{target}").join(", ")}"
    }

    listing.add("L{node}: {code}\n")
  }

  listing + "L{flow.size}: ret\n"
}

// Takes a listing with slashes between its lines.
pub fn outline_of(listing: Str) -> Outline { Outline(routine.parse(listing.replace("/", "\n"))) }
