// Lemmas about trails.

part of walk

// The first `count` nodes have no link to an open node that isn't in the list.
pub spec fn is_expanded(
  links: [List<Size>],
  is_blocked: [Bool],
  nodes: [Size],
  count: Int,
) -> Bool {
  every i in 0..min(count, nodes.size) {
    every to: Size {
      if is_link(links, nodes[i], to) and is_open(is_blocked, to) { nodes.has(to) }
    }
  }
}

pub proof fn trail_leads(
  links: [List<Size>],
  is_blocked: [Bool],
  route: Route,
  from: Size,
  to: Size,
) {
  require is_trail(links, is_blocked, route.nodes, from, to)
  claim leads(links, is_blocked, from, to)
}

pub proof fn one_more_link(
  links: [List<Size>],
  is_blocked: [Bool],
  from: Size,
  via: Size,
  to: Size,
) {
  require leads(links, is_blocked, from, via), is_link(links, via, to), is_open(is_blocked, to)
  claim leads(links, is_blocked, from, to)

  prove every route: Route {
    if is_trail(links, is_blocked, route.nodes, from, via) { leads(links, is_blocked, from, to) }
  } by {
    trail_leads(links, is_blocked, Route { nodes: route.nodes + [to] }, from, to)
  }
}

proof fn tree_is_reached(
  links: [List<Size>],
  is_blocked: [Bool],
  reach: Reach,
  start: Size,
  at: Int,
) {
  require reach.is_tree(links, is_blocked, start), 0 <= at < reach.nodes.size
  claim leads(links, is_blocked, start, reach.nodes[at])
  decreases at

  if at == 0 {
    trail_leads(links, is_blocked, Route { nodes: [start] }, start, start)
  } else {
    tree_is_reached(links, is_blocked, reach, start, reach.parents[at])
    one_more_link(links, is_blocked, start, reach.nodes[reach.parents[at]], reach.nodes[at])
  }
}

// No trail can leave a list whose nodes have all been expanded.
pub proof fn expanded_has_all(
  links: [List<Size>],
  is_blocked: [Bool],
  nodes: [Size],
  from: Size,
  to: Size,
) {
  require is_expanded(links, is_blocked, nodes, nodes.size), nodes.has(from)
  require leads(links, is_blocked, from, to)
  claim nodes.has(to)

  // A trail that starts among the nodes can never step out of them.
  prove every route: Route {
    if is_trail(links, is_blocked, route.nodes, from, to) { nodes.has(to) }
  } by {
    prove every i in 0..route.nodes.size { nodes.has(route.nodes[i]) }
  }
}

pub proof fn trails_join(links: [List<Size>], is_blocked: [Bool], from: Size, via: Size, to: Size) {
  require leads(links, is_blocked, from, via), leads(links, is_blocked, via, to)
  claim leads(links, is_blocked, from, to)

  prove every route: Route {
    if is_trail(links, is_blocked, route.nodes, via, to) { leads(links, is_blocked, from, to) }
  } by {
    leads_along(links, is_blocked, from, route, route.nodes.size - 1)
  }
}

// Whatever leads to the start of a trail leads to each node on it.
proof fn leads_along(links: [List<Size>], is_blocked: [Bool], from: Size, route: Route, at: Int) {
  require 0 <= at < route.nodes.size, leads(links, is_blocked, from, route.nodes[0])
  require is_trail(
    links,
    is_blocked,
    route.nodes,
    route.nodes[0],
    route.nodes[route.nodes.size - 1],
  )
  claim leads(links, is_blocked, from, route.nodes[at])
  decreases at

  if at > 0 {
    leads_along(links, is_blocked, from, route, at - 1)
    one_more_link(links, is_blocked, from, route.nodes[at - 1], route.nodes[at])
  }
}

pub proof fn mirror_leads_back(
  links: [List<Size>],
  back_links: [List<Size>],
  is_blocked: [Bool],
  from: Size,
  to: Size,
) {
  require are_mirrored(links, back_links)
  claim leads(links, is_blocked, from, to) == leads(back_links, is_blocked, to, from)

  prove every route: Route {
    if is_trail(links, is_blocked, route.nodes, from, to) {
      leads(back_links, is_blocked, to, from)
    }
  } by {
    trail_leads(back_links, is_blocked, Route { nodes: route.nodes.reversed() }, to, from)
  }

  prove every route: Route {
    if is_trail(back_links, is_blocked, route.nodes, to, from) {
      leads(links, is_blocked, from, to)
    }
  } by {
    trail_leads(links, is_blocked, Route { nodes: route.nodes.reversed() }, from, to)
  }
}

// If blocking a node cuts one node off from another, the way between them went through it.
pub proof fn blocking_cuts_through(
  links: [List<Size>],
  is_blocked: [Bool],
  node: Size,
  from: Size,
  to: Size,
) {
  require node < is_blocked.size, leads(links, is_blocked, from, to)
  require not leads(links, is_blocked.with_item_at(node, true), from, to)
  claim leads(links, is_blocked, from, node) and leads(links, is_blocked, node, to)

  prove every route: Route {
    if is_trail(links, is_blocked, route.nodes, from, to) {
      leads(links, is_blocked, from, node) and leads(links, is_blocked, node, to)
    }
  } by {
    if route.nodes.find(node) is some(at) {
      trail_leads(links, is_blocked, Route { nodes: route.nodes[..at + 1] }, from, node)
      trail_leads(links, is_blocked, Route { nodes: route.nodes[at..] }, node, to)
    }
  }
}

// A trail is still there if some nodes are opened.
pub proof fn fewer_blocked(links: [List<Size>], more: [Bool], fewer: [Bool], from: Size, to: Size) {
  require leads(links, more, from, to)
  require every node: Size {
    if is_open(more, node) { is_open(fewer, node) }
  }

  claim leads(links, fewer, from, to)
}

pub proof fn ends_are_open(links: [List<Size>], is_blocked: [Bool], from: Size, to: Size) {
  require leads(links, is_blocked, from, to)
  claim is_open(is_blocked, from) and is_open(is_blocked, to)
}

pub proof fn one_link_before(
  links: [List<Size>],
  is_blocked: [Bool],
  from: Size,
  via: Size,
  to: Size,
) {
  require is_open(is_blocked, from), is_link(links, from, via), leads(links, is_blocked, via, to)
  claim leads(links, is_blocked, from, to)

  ends_are_open(links, is_blocked, via, to)
  trail_leads(links, is_blocked, Route { nodes: [from, via] }, from, via)
  trails_join(links, is_blocked, from, via, to)
}

// A trail either stays where it is, or takes one of its start's links and goes on from there.
pub proof fn first_link(links: [List<Size>], is_blocked: [Bool], from: Size, to: Size) {
  claim leads(links, is_blocked, from, to)
    == (is_open(is_blocked, from)
      and (from == to or any via: Size {
        is_link(links, from, via) and leads(links, is_blocked, via, to)
      }))

  prove every route: Route {
    if is_trail(links, is_blocked, route.nodes, from, to) and route.nodes.size > 1 {
      is_link(links, from, route.nodes[1]) and leads(links, is_blocked, route.nodes[1], to)
    }
  } by {
    trail_leads(links, is_blocked, Route { nodes: route.nodes[1..] }, route.nodes[1], to)
  }

  if is_open(is_blocked, from) {
    trail_leads(links, is_blocked, Route { nodes: [from] }, from, from)
    prove every via: Size {
      if is_link(links, from, via) and leads(links, is_blocked, via, to) {
        leads(links, is_blocked, from, to)
      }
    } by {
      one_link_before(links, is_blocked, from, via, to)
    }
  }
}

pub proof fn last_link(links: [List<Size>], is_blocked: [Bool], from: Size, to: Size) {
  require leads(links, is_blocked, from, to)
  claim from == to or any via: Size { is_link(links, via, to) }
}
