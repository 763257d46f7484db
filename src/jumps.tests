import sim
import tasks
import ./model
import ./order { reading_order }
import ./samples { each_flow, made_endless, nested_flow, random_flow, to_graph }

fn found_jumps(flow: [List<Int>]) -> List<(Int, Int)> {
  whole = to_graph(flow)
  ordered = reading_order(whole)
  find_back(whole, ordered.layout, ordered.dominated_ends)
    .map(edge => (Int(edge.from), Int(edge.to)))
}

// The flow is compared too, so that a failure shows it.
fn check_against_model(flow: [List<Int>]) {
  expect (flow, found_jumps(flow)) == (flow, model.jumps_back(flow))
}

test "a jump back may fall through, or stay where it is" {
  expect found_jumps([[2], [2], [1, 3], [4]]) == [(1, 2)]
  expect found_jumps([[0, 1], [2]]) == [(0, 0)]
}

test "a circle with two ways in has no jump back, and nor has code that can't run" {
  expect found_jumps([[2, 1], [2], [1, 3], [4]]).is_empty()
  expect found_jumps([[3], [0], [2]]).is_empty()
}

test "every routine of up to four instructions has the model's jumps back" {
  set_time_limit(120s)
  for size in 1..=4 { each_flow(size, check_against_model) }
}

test "larger routines have the model's jumps back, whether or not they end" (seed: u64) {
  set_time_limit(120s)
  for flow in [random_flow(seed), nested_flow(seed, 10 + Int(seed % 291))] {
    check_against_model(flow)
    check_against_model(made_endless(flow))
  }
}

test "a range that has a second way in stops the program" {
  knot = to_graph([[2, 1], [2], [1, 3], [4]])
  ordered = reading_order(knot)
  expect ordered.dominated_ends == [4, 2, 4, 4]
  sim.allow_panics(1)
  expect tasks.isolated(() => find_back(knot, ordered.layout, [
    4, 4, 4, 4,
  ])) fails tasks.StopReport { .. }
}
