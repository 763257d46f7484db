import ./model { Nodes }
import ./order { reading_order }
import ./samples { each_flow, nested_flow, made_endless, random_flow, to_graph }

fn found_regions(flow: [List<Int>]) -> List<List<Size>> {
  ordered = reading_order(to_graph(flow))
  nodes = ordered.layout.nodes.map(node => Size(node))
  find(ordered).map(span => nodes[span.start..span.end].sorted()).sorted()
}

// The flow is compared too, so that a failure shows it.
fn check_against_model(flow: [List<Int>]) {
  expect (flow, found_regions(flow)) == (flow, model.regions(flow))
}

test "every routine of up to four instructions has the model's regions" {
  set_time_limit(120s)
  for size in 1..=4 { each_flow(size, check_against_model) }
}

test "larger routines have the model's regions" (seed: u32) {
  set_time_limit(120s)
  for variation in 0..20 {
    check_against_model(random_flow(u64(seed) * 20 + u64(variation)))
  }
}

test "routines of hundreds of instructions have the model's regions" (seed: u64) {
  set_time_limit(120s)
  check_against_model(nested_flow(seed, 200 + Int(seed % 101)))
}

test "long endless loops have the model's regions" (seed: u64) {
  set_time_limit(120s)
  check_against_model(made_endless(nested_flow(seed, 10 + Int(seed % 91))))
}

// Returns the instructions from this one up to the first place where all its ways meet again, if
// control enters them only here, doesn't come back here first, and can't be trapped among them.
fn up_to_meeting(flow: [List<Int>], onward: [Nodes], start: Int) -> Nodes? {
  candidates = onward[start].iter().filter_map(meeting => {
    nodes = model.reached(flow, start, model.only(meeting))
    is_apart = not nodes.has(flow.size)
      and not model.targets_of(flow, nodes).has(start)
      and nodes.iter().all(node => onward[node].has(meeting))
      and model.entries(flow, onward[0], nodes).list() == [start]
    if is_apart { nodes } else { none }
  })

  candidates.min_by(nodes => nodes.count())
}

// Unlike the model, this looks only at the routine's own edges, and adds none for an endless loop.
fn check_no_choice_is_missed(flow: [List<Int>]) {
  found = found_regions(flow)
  onward = List.filled_by(flow.size + 1, node => model.reached(flow, node))
  for start, targets in flow {
    if not onward[0].has(start) or targets.all(target => target == targets[0]) { continue }
    nodes = up_to_meeting(flow, onward, start) else continue
    expect (flow, start, found.has(nodes.list())) == (flow, start, true)
  }
}

test "in every small routine, a test whose ways meet again starts a region" {
  set_time_limit(120s)
  for size in 1..=4 { each_flow(size, check_no_choice_is_missed) }
}

test "a test whose ways meet again starts a region, whether or not the routine ends" (seed: u64) {
  set_time_limit(120s)
  for flow in [random_flow(seed), nested_flow(seed, 10 + Int(seed % 91))] {
    check_no_choice_is_missed(flow)
    check_no_choice_is_missed(made_endless(flow))
  }
}

fn ranges(flow: [List<Int>]) -> Text {
  find(reading_order(to_graph(flow)))
    .map(span => "{span.shape.name} {span.start}-{span.end}")
    .join(", ")
}

test "nested choices may share their join, and nested loops their start" {
  expect ranges([[3, 1], [3, 2], [3], [4]]) == "prime 1-3, prime 0-3, sequence 0-4"
  expect ranges([[1], [0, 2], [0, 3], [4]]) == "prime 0-2, prime 0-3, sequence 0-4"
}
