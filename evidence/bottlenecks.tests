fn bottlenecks_of(links: [List<Size>], trail: [Size]) -> List<Size> {
  var is_blocked = List.filled(links.size, false)
  sweep(links, edit is_blocked, trail).bottlenecks
}

test "every node of a chain is a bottleneck" {
  expect bottlenecks_of([[1], [2, 0], [3, 1], []], [0, 1, 2, 3]) == [0, 1, 2, 3]
}

test "detours that overlap leave no bottleneck, but those that only meet do" {
  expect bottlenecks_of([[1, 4], [2, 5], [3], [], [2], [3]], [0, 1, 2, 3]) == [0, 3]
  expect bottlenecks_of([[1, 4], [2, 5], [3], [], [1], [3]], [0, 1, 2, 3]) == [0, 1, 3]
}

type Node = Int where 0 <= it < 7

test "a bottleneck is a node whose blocking cuts the end off" (
  pairs: List<(Node, Node)>,
  blocked: Node,
) {
  links = List.filled_by(7, from => pairs.filter(pair => pair.0 == from).map(pair => Size(pair.1)))
  is_blocked = List.filled_by(7, node => node == blocked)
  reach = walk.search(links, is_blocked, 0)
  for position, end in reach.nodes {
    var marks = copy is_blocked
    found =
      sweep(links, edit marks, reach.trail_to(position, proof_only(links), proof_only(is_blocked)))
    expect marks == is_blocked
    expect found.reached.sorted() == reach.nodes.sorted()
    for node in 0..7 {
      without = List.filled_by(7, each => each == blocked or each == node)
      expect found.bottlenecks.has(node) == not walk.search(links, without, 0).nodes.has(end)
    }
  }
}
