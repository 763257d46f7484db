test "dead code follows the live code, and the caller is last" {
  layout = Layout([0, 3, 1], [true, true, false, true, false, true])
  expect layout.nodes == [0, 3, 1, 2, 4, 5] and layout.positions == [0, 2, 3, 1, 4, 5]
  expect layout.live_count == 3
}
