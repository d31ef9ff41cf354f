fn trail(links: [List<Size>], is_blocked: [Bool], from: Size, to: Size) -> List<Size>? {
  reach = search(links, is_blocked, from)
  reach.trail_to(try reach.nodes.find(to), proof_only(links), proof_only(is_blocked))
}

test "a search goes around a circle once" {
  expect search([[1], [2], [0, 1, 2]], [false; 3], 1).nodes == [1, 2, 0]
}

test "a search neither starts at a blocked node nor goes through one" {
  expect search([[1], [2], []], [false, true, false], 0).nodes == [0]
  expect search([[1], [2], []], [false, true, false], 1).nodes.is_empty()
}

test "a trail takes the shortest way that's open" {
  links: List<List<Size>> = [[1, 3], [2], [4], [4], []]
  expect trail(links, [false; 5], 0, 4) == some([0, 3, 4])
  expect trail(links, [false, false, false, true, false], 0, 4) == some([0, 1, 2, 4])
  expect trail(links, [false; 5], 0, 0) == some([0])
}
