import ./model
import ./order { reading_order }
import ./samples { each_flow, nested_flow, random_flow, to_graph }

fn found_regions(flow: [List<Int>]) -> List<List<Size>> {
  ordered = reading_order(to_graph(flow))
  nodes = ordered.layout.nodes.map(node => Size(node))
  find(ordered).map(span => nodes[span.start..span.end].sorted()).sorted()
}

// The flow is compared too, so that a failure shows it.
fn check_against_model(flow: [List<Int>]) {
  expect (flow, found_regions(flow)) == (flow, model.regions(flow))
}

test "every routine of up to four instructions has the model's regions" {
  set_time_limit(120s)
  for size in 1..=4 { each_flow(size, check_against_model) }
}

test "larger routines have the model's regions" (seed: u32) {
  set_time_limit(120s)
  for variation in 0..20 {
    check_against_model(random_flow(u64(seed) * 20 + u64(variation)))
  }
}

test "routines of hundreds of instructions have the model's regions" (seed: u64) {
  set_time_limit(120s)
  check_against_model(nested_flow(seed, 200 + Int(seed % 101)))
}

fn ranges(flow: [List<Int>]) -> Text {
  find(reading_order(to_graph(flow)))
    .map(span => "{span.shape.name} {span.start}-{span.end}")
    .join(", ")
}

test "nested choices may share their join, and nested loops their start" {
  expect ranges([[3, 1], [3, 2], [3], [4]]) == "prime 1-3, prime 0-3, sequence 0-4"
  expect ranges([[1], [0, 2], [0, 3], [4]]) == "prime 0-2, prime 0-3, sequence 0-4"
}
