// Flow graphs for tests. Each is a list of every instruction's targets, and the list's size stands
// for the caller.
import graph { Graph }
import random

pub fn to_graph(targets: [List<Int>]) -> Graph {
  Graph.filled_by(targets.size + 1, (edit edges, node) => {
    if node < targets.size { edges.add_all(targets[node]) }
  })
}

// Short jumps make nested regions and long ones make tangles, so each seed picks its own mix.
pub fn random_flow(seed: u64) -> List<List<Int>> {
  var rng = random.new(seed)
  size = rng.between(1, 24)
  reach = rng.between(1, 8)
  branchiness = rng.float()
  List.filled_by(size, node => {
    if not rng.chance(branchiness) { return [node + 1] }
    near = List.filled_by(3, _ => rng.between(max(node - reach, 0), min(node + reach + 2, size)))
    match rng.below(12) {
      0 => [size]
      1 => near
      2 | 3 => [near[0]]
      else => [near[0], node + 1]
    }
  })
}
