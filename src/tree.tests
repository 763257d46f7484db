fn sample() -> Tree {
  var tree = Tree.new(6)
  for (start, end) in [(1, 3), (1, 4), (5, 6), (0, 6)] {
    _ = tree.wrap(Extent { start: u32(start), end: u32(end) })
  }

  tree
}

test "a region's parts are the largest things inside it" {
  tree = sample()
  expect tree.parts(tree.root()) == [:instruction(0), :region(1), :instruction(4), :region(2)]
  expect tree.parts(:region(1)) == [:region(0), :instruction(3)]
  expect tree.parts(:region(2)) == [:instruction(5)]
  expect tree.parts(:instruction(0)).is_empty()
}

test "each part knows its parent, and its place there" {
  tree = sample()
  expect tree.parent(tree.root()) is none and tree.siblings(tree.root()) is none
  for region in 0..u32(4) {
    parts = tree.parts(:region(region))
    for index, part in parts {
      expect tree.parent(part) == region and tree.siblings(part) == (parts, index)
    }
  }
}
