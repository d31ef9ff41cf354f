test "a region numbers its nodes nearest first, and leaves out those that only point into it" {
  region = Region.behind([[], [0], [1, 0], [1]], [false; 4], 3)
  expect region.nodes.keys() == [3, 1, 0]
  expect region.links == [[1], [2], []]
  expect region.back_links == [[], [0], [1]]
}

test "a region stops at a blocked node, which comes last" {
  region = Region.behind([[1, 2], [2, 3], [1], []], [false, true, false, false], 0)
  expect region.nodes.keys() == [0, 2, 1]
  expect region.is_blocked == [false, false, true]
  expect region.links == [[2, 1], [2], []]
  expect region.back_links == [[], [0], [0, 1]]
}
