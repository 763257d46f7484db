// Flow graphs for tests. Each is a list of every instruction's targets, and the list's size stands
// for the caller.
import graph { Graph }
import random { Rng }
import ./outline { Outline }
import ./routine

pub fn to_graph(targets: [List<Int>]) -> Graph {
  Graph.filled_by(targets.size + 1, (edit edges, node) => {
    if node < targets.size { edges.add_all(targets[node]) }
  })
}

// Short jumps make nested regions and long ones make tangles, so each seed picks its own mix.
pub fn random_flow(seed: u64) -> List<List<Int>> {
  var rng = random.new(seed)
  size = rng.between(1, 24)
  reach = rng.between(1, 8)
  branchiness = rng.float()
  List.filled_by(size, node => {
    if not rng.chance(branchiness) { return [node + 1] }
    near = List.filled_by(3, _ => rng.between(max(node - reach, 0), min(node + reach + 2, size)))
    match rng.below(12) {
      0 => [size]
      1 => near
      2 | 3 => [near[0]]
      else => [near[0], node + 1]
    }
  })
}

// A long run of random jumps is mostly dead code or one tangle. This nests a compiler's usual
// shapes instead, and then adds a few stray jumps.
pub fn nested_flow(seed: u64, size: Size) -> List<List<Int>> {
  var rng = random.new(seed)
  var flow: List<List<Int>> = List.filled_by(size, node => [node + 1])
  var pending: List<(Int, Int)> = [(0, size)]
  while pending.pop() is some((start, end)) {
    if end - start >= 4 { pending.append(add_shape(edit flow, start, end, edit rng)) }
  }

  for _ in 0..rng.below(4) {
    node = rng.below(size)
    flow[node] = [rng.between(0, size), node + 1]
  }

  flow
}

// Gives the instructions `start..end` a shape, and returns the stretches that are still straight.
fn add_shape(edit flow: [List<Int>], start: Int, end: Int, edit rng: Rng) -> List<(Int, Int)> {
  (second, last) = (start + 1, end - 1)
  middle = rng.between(start + 2, last)
  match rng.below(16) {
    0 | 1 => flow[start] = [end, second]  // if
    2 | 3 => (flow[start], flow[middle - 1]) = ([middle, second], [end])  // if and else
    4 => (flow[start], flow[last]) = ([end, second], [start])  // while
    5 => (flow[start], flow[last]) = ([last], [second, end])  // while, with its test last
    6 | 7 => flow[last] = [start, end]  // do and while
    8 => (flow[middle - 1], flow[last]) = ([end, middle], [start])  // a loop with a break
    9 => (flow[start], flow[last]) = ([middle, second], [second, end])  // a jump into a loop
    10 => flow[start] = [second, middle, second, end]  // switch
    11 if middle < last => {
      // A test skips a return, an endless loop, a test that decides nothing or dead code.
      flow[middle - 1] = if rng.chance(0.25) { [middle + 1] } else { [middle + 1, middle] }
      flow[middle] = match rng.below(4) {
        0 => [flow.size]
        1 => [middle]
        else => [middle + 1, middle + 1]
      }

      return [(start, middle - 1), (middle + 1, end)]
    }
    else => {}
  }

  [straight_part(flow, start, middle), straight_part(flow, middle, end)]
}

// Leaves a jump at either end out of a stretch.
fn straight_part(flow: [List<Int>], start: Int, end: Int) -> (Int, Int) {
  from = if flow[start] == [start + 1] { start } else { start + 1 }
  (from, if flow[end - 1] == [end] { end } else { end - 1 })
}

// Makes the whole routine an endless loop, which starts again where it returned or jumped to
// itself.
pub fn made_endless(flow: [List<Int>]) -> List<List<Int>> {
  List.filled_by(flow.size, node => {
    flow[node].map(target => if target == flow.size or flow[node] == [node] { 0 } else { target })
  })
}

// Passes on every flow graph of this size whose instructions have one or two targets.
pub fn each_flow<E>(size: Size, check: fn([List<Int>]) fails E) {
  var choices = List<List<Int>>()
  for first in 0..=size {
    choices.push([first])
    for second in 0..first { choices.push([first, second]) }
  }

  for number in 0..choices.size.pow(size) {
    check(
      List.filled_by(size, node => copy choices[number / choices.size.pow(node) % choices.size])
    )
  }
}

// Writes a routine with this flow, but for one more instruction at the end, which returns.
pub fn to_listing(flow: [List<Int>]) -> Text {
  var listing = ""
  for node, targets in flow {
    register = "r{node % 16}"
    code = match targets {
      [next] if next == node + 1 and node % 5 == 4 => "store {register}, -{node}"
      [next] if next == node + 1 => "add {register}, r{node * 7 % 16}, 1"
      [target] if target == flow.size => "ret {register}"
      [target] => "jump L{target}"
      [target, next] if next == node + 1 => "blt {register}, 0, L{target}"
      else => "switch {register}, {targets.map(target => "L{target}").join(", ")}"
    }

    listing.add("L{node}: {code}\n")
  }

  listing + "L{flow.size}: ret\n"
}

// Takes a listing with slashes between its lines.
pub fn outline_of(listing: Str) -> Outline { Outline(routine.parse(listing.replace("/", "\n"))) }
