type Node = Int where 0 <= it < 7

test "each end has one of the nodes, and no other node is listed" (pairs: List<(Node, Node)>) {
  links = List.filled_by(7, from => pairs.filter(pair => pair.0 == from).map(pair => Size(pair.1)))
  back_links = List.filled_by(7, to => pairs.filter(pair => pair.1 == to).map(pair => Size(pair.0)))
  reached = List.filled_by(7, node => walk.search(links, [false; 7], node).nodes)
  found = one_of_each(back_links)
  for node, group in reached {
    if group.all(other => reached[other].has(node)) {
      expect found.count(end => group.has(end)) == 1
    } else {
      expect not found.has(node)
    }
  }
}
