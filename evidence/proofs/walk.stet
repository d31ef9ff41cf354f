// Lemmas about trails.

part of walk

// The first `count` nodes have no link to an open node that isn't in the list.
spec fn is_expanded(links: [List<Size>], is_blocked: [Bool], nodes: [Size], count: Int) -> Bool {
  every i in 0..min(count, nodes.size) {
    every to: Size {
      if is_link(links, nodes[i], to) and is_open(is_blocked, to) { nodes.has(to) }
    }
  }
}

pub proof fn trail_leads(
  links: [List<Size>],
  is_blocked: [Bool],
  route: Route,
  from: Size,
  to: Size,
) {
  require is_trail(links, is_blocked, route.nodes, from, to)
  claim leads(links, is_blocked, from, to)
}

proof fn one_more_link(links: [List<Size>], is_blocked: [Bool], from: Size, via: Size, to: Size) {
  require leads(links, is_blocked, from, via), is_link(links, via, to), is_open(is_blocked, to)
  claim leads(links, is_blocked, from, to)

  prove every route: Route {
    if is_trail(links, is_blocked, route.nodes, from, via) { leads(links, is_blocked, from, to) }
  } by {
    trail_leads(links, is_blocked, Route { nodes: route.nodes + [to] }, from, to)
  }
}

proof fn tree_is_reached(
  links: [List<Size>],
  is_blocked: [Bool],
  reach: Reach,
  start: Size,
  at: Int,
) {
  require reach.is_tree(links, is_blocked, start), 0 <= at < reach.nodes.size
  claim leads(links, is_blocked, start, reach.nodes[at])
  decreases at

  if at == 0 {
    trail_leads(links, is_blocked, Route { nodes: [start] }, start, start)
  } else {
    tree_is_reached(links, is_blocked, reach, start, reach.parents[at])
    one_more_link(links, is_blocked, start, reach.nodes[reach.parents[at]], reach.nodes[at])
  }
}

// No trail can leave a list whose nodes have all been expanded.
proof fn expanded_has_all(
  links: [List<Size>],
  is_blocked: [Bool],
  nodes: [Size],
  from: Size,
  to: Size,
) {
  require is_expanded(links, is_blocked, nodes, nodes.size), nodes.has(from)
  require leads(links, is_blocked, from, to)
  claim nodes.has(to)

  prove every route: Route {
    if is_trail(links, is_blocked, route.nodes, from, to) { nodes.has(to) }
  } by {
    prove every i in 0..route.nodes.size { nodes.has(route.nodes[i]) }
  }
}
