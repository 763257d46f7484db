import ./samples { random_flow, to_graph }

test "the order has each node once, with the live ones first" (seed: u64) {
  flow = to_graph(random_flow(seed))
  order = reading_order(flow)
  is_live = flow.reached([0])
  expect order.layout.nodes.size == flow.node_count
  for node in 0..flow.node_count {
    expect order.layout.nodes[order.layout.positions[node]] == node
  }

  for node in 0..flow.node_count - 1 {
    expect is_live[node] == (order.layout.positions[node] < order.layout.live_count)
  }
}

test "an arm that the compiler moved out of line is read before the join" {
  order = reading_order(to_graph([[3, 1], [2], [5], [4], [2]]))
  expect order.layout.nodes == [0, 1, 3, 4, 2, 5]
  expect order.single_exit_ends == [5, 2, 4, 4, 5]
}

test "a loop's last test has two ways out" {
  expect reading_order(to_graph([[1], [0, 2], [3]])).single_exit_ends == [3, none, 3]
}

test "only an endless loop gets a gate that leads to the caller, and dead code loses its edges" {
  whole = to_graph([[0, 1], [3], [3], [2], [4]])
  flow = live_flow(whole, live_nodes(whole))
  expect "{flow.to_lists()}" == "[[0, 1], [3], [3], [6, 5], [], [], [2]]"
}
